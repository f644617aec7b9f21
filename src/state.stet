// The stored data, and the rules that it follows.
import server/saved_state { Tx }
import server/store
import ./duties { Duties }
import ./regions { Region }

pub const admin_role = 1

pub type State {
  pub regions: store.Table<Text, Region> = store.Table(),  // by code
  pub duties: store.Table<Text, Duties> = store.Table(),   // by member's id
}

pub State is store.Tables

pub const database = saved_state.Database<State>.new()

pub fn State.duties_of(self, member_id: Str) -> Duties { @duties.get(member_id) else Duties {} }

// The library calls this as the member who has left.
pub fn State.remove_member(edit self, edit tx: Tx, _member_id: Str) { @duties.remove(tx.user_id) }

pub State is saved_state.Stored {
  keeps_members = true

  // This runs after every change, whichever route made it. If a rule is broken, nothing is saved.
  fn rules(before: State, after: State, edit tx: Tx) {
    State { regions, duties } = after  // A new table won't compile until it's listed here.

    regions_stay = regions.all_changes(before.regions, (_, _, region) => {
      region is not none and tx.role >= admin_role
    })

    tx.guard_rule("only an admin sets up a region, and none is removed", regions_stay)

    appointed_by_admin = duties.all_changes(before.duties, (member_id, _, given) => {
      tx.role >= admin_role or (member_id == tx.user_id and given is none)
    })

    tx.guard_rule("only an admin gives out duties", appointed_by_admin)
  }
}
