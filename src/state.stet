// The stored data, and the rules that it follows.
import server/saved_state { Tx }
import server/store
import ./regions { Region, RegionCode }

pub const admin_role = 1

pub type State { pub regions: store.Table<Text, Region> = store.Table() }  // by code
pub State is store.Tables

pub const database = saved_state.Database<State>.new()

pub State is saved_state.Stored {
  keeps_members = true

  // This runs after every change, whichever route made it. If a rule is broken, nothing is saved.
  fn rules(before: State, after: State, edit tx: Tx) {
    State { regions } = after  // A new table won't compile until it's listed here.

    regions_stay = regions.all_changes(before.regions, (_, _, region) => {
      region is not none and tx.role >= admin_role
    })

    tx.guard_rule("only an admin sets up a region, and none is removed", regions_stay)
  }
}
