// Publishes revised bird checklists, and restates past counts under each edition.
//
// What enforces each of the rules in NOTES.md. Those of `State.rules` are in rules.stet.
// 1. Every edition has the same total: the claims on `totals.totals`.
// 2. A record stays in its group unless a ruling stands: the claims on `History.restate`.
// 3. A ruling decides only what its reviewer saw: `History.standing_choice` says when one stands.
//    See its claim, those on `History.restate`, `History.decide` and `review.rule_on_each`, and
//    `State.rules`, which ties a ruling to its record's version.
// 4. After a merger, ranges don't rule out a given name: the claims on `History.restate`.
// 5. A published checklist never changes: `State.rules`.
// 6. An edition's changes fit the one before: `State.rules`, and the claims on
//    `checklist.check_changes`.
// 7. Drafts are hidden from volunteers: every read gets its editions from
//    `access.visible_editions`, and privacy.stet proves that none depends on a draft.
//    `Record.changed_at` leaves out the rulings under one.
// 8. A record keeps its observation, and who filed it: `State.rules`.
// 9. A record's species is listed, and its region exists: `State.rules`.
// 10. No filing or correction gives a date before 1800: `State.rules`.
// 11. A key files its records once: `receipts.use_key`, whose receipts `State.rules` keeps.
// 12. Only a recorder corrects, and only a region's reviewer rules: `State.rules`.
// 13. Rulings and corrections are signed, and never erased: `State.rules`.
// 14. A ruling under a draft names its revision: the claim in `review.make_rulings`.
// 15. A struck record isn't ruled on: `State.rules`.
// 16. `changed_since` keeps just the records that have changed since then:
//     `record_list.changed_since_only_narrows`.

import cores
import settings
import system
import server/auth
import server/config
import server/http
import server/members
import server/saved_state
import ./accounts
import ./corrections
import ./duties
import ./editions
import ./filings
import ./preview
import ./privacy
import ./record_detail
import ./record_list
import ./regions
import ./review
import ./state { admin_role, database }
import ./totals
import ./trace

fn add_routes(edit router: http.Router<Text>) {
  accounts.add_routes(edit router)
  corrections.add_routes(edit router)
  duties.add_routes(edit router)
  editions.add_routes(edit router)
  filings.add_routes(edit router)
  preview.add_routes(edit router)
  record_detail.add_routes(edit router)
  record_list.add_routes(edit router)
  regions.add_routes(edit router)
  review.add_routes(edit router)
  totals.add_routes(edit router)
  trace.add_routes(edit router)
  router.health("/healthz", () => true)
}

fn sign_in(request: http.SignInRequest) -> auth.SignIn<Text> {
  members.identify_caller(request, database.members())
}

// HOSTS lists the names that the server answers to, and DATA is the folder for its data.
fn main() {
  system.private_file_modes()  // so that this machine's other users can't read what it saves
  host = settings.host("HOST") else "127.0.0.1"
  port = settings.port("PORT") else 8080
  http_config = http.Config {
    max_body: 65_536,
    staff_role: admin_role,
    logged_params: ["id", "number"],
  }

  // Check the settings first, since opening the data may upgrade it, and that can't be undone.
  http_config.validate(host)
  with saved_state.Store = database.open() {
    members.add_admin_from_env("ADMIN_NAME", "ADMIN_PASSWORD", database, admin_role)
    cores.each(config.core_count(port), _ => {
      http.serve(
        host,
        port,
        http_config,
        sign_in,
        http.coded_errors,
        add_routes,
        store: database.upkeep(),
      )
    })
  }
}
