// Compares restated records and totals with the slow model, over random histories.
import random
import ./generators { pick, random_editions, random_observation, random_record, random_selection }
import ./history { History }
import ./model
import ./queries { Selection }
import ./records { Record }
import ./rulings { Ruling }
import ./state { State }
import ./totals
import ./views

test "records and totals agree with the model under every edition" (seed: u64) {
  var rng = random.new(seed), state = State {}
  made = random_editions(edit rng, :varied)
  for i in 0..12 { state.records.insert("{i}", random_record(edit rng, made)) }
  (history, filed) = (History(made), state.records.all().values())

  for edition in 1..=made.size {
    listed = model.species_listed(made[..edition])
    for record in filed {
      restated = history.restate(record, edition)
      expect views.restated_view(restated, edition) == model.restated(made, record, edition)
      expect history.choices(record, edition) == model.choices(made, record, edition)
      expect restated.group.species.all(name => listed.has(name))
      expect restated.group.species.size + restated.group.added_later.size > 0
    }

    for selection in [Selection {}, random_selection(edit rng)] {
      selected = filed.filter(record => model.selects(selection, record))
      expect totals.totals(state.records, history, selection, edition)
        == model.totals_of(made, selected, edition)
    }
  }
}

// Rules on some records at most of a history's splits, and checks their choices at each edition.
fn check_tangled_history(edit rng: random.Rng) {
  made = random_editions(edit rng, :tangled)
  history = History(made)
  for _ in 0..5 {
    observation = random_observation(edit rng, made[..2])
    var record = Record { observation, filed_by: "recorder", filed_at: Moment.epoch() }
    for edition in observation.edition + 1..=made.size {
      among = model.choices(made, record, edition)
      expect history.choices(record, edition) == among
      if among.size < 2 or rng.below(3) == 0 { continue }

      species = pick(edit rng, among)
      decision = model.decide(made, record, edition, species, among)
      expect history.decide(record, edition, species, among) == decision
      made_at = Moment.epoch()
      record.rulings.push(Ruling { edition, decision, reason: "R", reviewer: "R", made_at })
    }
  }
}

test "records agree with the model through many renames, mergers, splits and rulings" (seed: u64) {
  var rng = random.new(seed)
  for _ in 0..20 { check_tangled_history(edit rng) }
}
