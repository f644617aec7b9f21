// A `from` that isn't a real `next` is refused, or a client that adds up pages would count twice.
import json
import random
import server/scenarios { Reply, TestClient, day, kill, start, wait }
import ./generators { mistyped, pick }
import ./scenes {
  People, column, filing, ids_in, log_in, new_record, saved_before_protected_rulings, sign_up,
  with_count, with_plains, with_saved_data, with_server,
}

with scenarios

fn is_refused(reader: TestClient, list: Str, from: Str) -> Bool {
  reply = reader.get("{list}?from={from.percent_encode()}")
  reply.status() == 400 and reply.text_at("field") == "from"
}

const record_list = "/editions/1/records"

fn file_three(people: People) -> List<Text> {
  List.filled_by(3, _ => people.file(1, "Wren", "east", "1985-06-20", 5))
}

fn names_in(page: Reply) -> List<Text> { column<Text>(page, "members", "name") }

test "the largest counts add up, and a page has 100 records unless its `limit` says otherwise" {
  with_plains(["Wren"], people => {
    (reader, flock) = (people.volunteer, new_record("Wren", "east", "1985-06-20", 1_000_000_000))
    reply = people.recorder.post("/records", filing(1, List.filled(101, flock)))
    filed = json.decode<List<Text>>(reply.json_at("ids"))
    expect reader.get("/editions/1/totals").int_at("birds") == 101_000_000_000

    first = reader.get(record_list)
    last = reader.get("{record_list}?from={first.text_at("next")}")
    expect ids_in(first) == filed[..100] and ids_in(last) == [filed[100]]
    expect json.parse(last.body).at("next").opt_text() is none
    for limit in [0, 1_001] {
      refused = reader.get("{record_list}?limit={limit}")
      expect (refused.status(), refused.text_at("field")) == (400, "limit")
    }

    too_many = new_record("Wren", "east", "1985-06-20", 1_000_000_001)
    refused = people.recorder.post("/records", filing(1, [too_many]))
    expect (refused.status(), refused.text_at("field")) == (400, "records[0].count")
  })
}

test "a list of records takes a real `next`, also after a restart, and nothing else" {
  with_count(people => {
    reader = people.volunteer
    expect is_refused(reader, record_list, "zzz")

    filed = file_three(people)
    next = reader.get("{record_list}?limit=1").text_at("next")
    expect ids_in(reader.get("{record_list}?from={next}")) == filed[1..]
    kill()
    start([])
    expect ids_in(reader.get("{record_list}?from={next}")) == filed[1..]

    for from in [next[..next.size - 1], next[..next.size - 4], "zzz", filed[0], "{next}\n"] {
      expect is_refused(reader, record_list, from)
    }

    expect ids_in(reader.get("{record_list}?from=")) == filed
  })
}

test "so does the list of members, even once everyone on the earlier pages has left" {
  with_server(() => {
    (root, ann, _) = (log_in("root"), sign_up("ann"), sign_up("bob"))
    next = root.get("/members?limit=2").text_at("next")
    expect is_refused(root, "/members", "zzz")
    expect names_in(root.get("/members?from=")) == ["root", "ann", "bob"]

    expect ann.delete("/me").status() == 204
    expect names_in(root.get("/members?from={next}")) == ["bob"]

    expect root.delete("/me").status() == 204
    wait(day)
    kill()
    start(["ADMIN_NAME=cy", "ADMIN_PASSWORD=cy password"])
    admin = log_in("cy")
    expect names_in(admin.get("/members?from={next}")) == ["bob", "cy"]
    expect is_refused(admin, "/members", next[..next.size - 1])
  })
}

test "a `next` that an older build gave still works" {
  with_saved_data(saved_before_protected_rulings, duties: `{"is_editor":true}`, ann => {
    after_first = "o9SSYTA2NjQ4NTI3NmM3YzI4MmVhY2E2MThhODhkM2ZkMjc2"
    expect ids_in(ann.get("{record_list}?from={after_first}")) == ids_in(ann.get(record_list))[1..]
    after_root = "9H7Rlm0wNjY0ODUyNzZjM2RhOGJkZjNiMDcyN2Q5NmMyNThhYg"
    expect names_in(ann.get("/members?from={after_root}")) == ["ann"]
  })
}

// Returns the `next` of each page but the last, reading one item at a time.
fn cursors(reader: TestClient, list: Str) -> List<Text> {
  var found = List<Text>()
  loop {
    page = reader.get("{list}?limit=1&from={found.last() else ""}")
    expect page.status() == 200
    found.push(json.parse(page.body).at("next").opt_text() else return found)
  }
}

test "each list refuses any `next` that's damaged, or is another list's" (seed: u64) {
  set_time_limit(120s)
  with_count(people => {
    _ = file_three(people)
    var rng = random.new(seed)
    lists = [record_list, "/members"]
    given = lists.map(list => cursors(people.admin, list))
    for _ in 0..40 {
      own = rng.below(2)
      next = pick(edit rng, given[own])
      at = 1 + rng.below(next.size - 1)
      from: Text = match rng.below(4) {
        0 => next[..at]
        1 => "{next[..at]}{pick(edit rng, ["A", "z", "0", "-", "."])}{next[at + 1..]}"
        2 => mistyped(edit rng, next)
        else => pick(edit rng, given[1 - own])
      }

      expect is_refused(people.admin, lists[own], from) == (from != next)
    }
  })
}
