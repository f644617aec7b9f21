// A filing that's sent again under its `idempotency-key` is counted once.
import server/scenarios { day, hour, kill, start, wait }
import ./scenes {
  appointed, filing, log_in, new_record, refusal, set_duties, with_count, with_plains,
}

with scenarios

test "on its first day, a retry has to be the same bytes" {
  with_plains(["Wren"], people => {
    importer = people.recorder.with_header("idempotency-key", "batch-1")
    body = filing(1, [new_record("Wren", "east", "1985-06-20", 5)])
    id = importer.post("/records", body).text_at("ids.0")
    retry = importer.post("/records", body)
    expect (retry.status(), retry.text_at("ids.0")) == (201, id)
    expect refusal(importer.post("/records", body.replace(",", ", "))) == "409 key_reused"
    expect people.volunteer.get("/editions/1/totals").int_at("birds") == 5
  })
}

test "a filing that's retried after a weekend is counted once" {
  with_count(people => {
    importer = people.recorder.with_header("idempotency-key", "batch-1")
    body = filing(1, [new_record("Wren", "east", "1975-12-20", 7)])
    expect importer.post("/records", body).status() == 201
    wait(day * 3)
    retry = importer.post("/records", body)
    expect people.volunteer.get("/editions/1/totals").int_at("birds") == 7
    expect (retry.status(), retry.text_at("error")) == (409, "already_done")
  })
}

type Choice = Int where 0 <= it <= 1
type Delay = an_hour | two_days | ten_years

type Event =
  | send(recorder: Choice, key: Choice, contents: Choice)
  | delay(Delay)
  | crash
  | reappoint

type Events = List<Event> where it.size <= 12

const recorders: List<Text> = ["recorder", "second"]

fn birds_in(contents: Int) -> Int { 7 + 100 * contents }

// Sends a filing. `first` has what each recorder first sent under each key.
fn send(edit first: Map<(Int, Int), Int>, recorder: Int, key: Int, contents: Int) {
  body = filing(1, [new_record("Wren", "east", "1975-12-20", birds_in(contents))])
  reply =
    log_in(recorders[recorder]).with_header("idempotency-key", "key-{key}").post("/records", body)
  earlier = first.get((recorder, key)) else {
    first[(recorder, key)] = contents
    expect reply.status() == 201
    return
  }

  if earlier != contents {
    expect reply.text_at("error") == "key_reused"
  } else if reply.status() != 201 {
    expect reply.text_at("error") == "already_done"
  }
}

// Sends the same few filings again and again, with random delays and mishaps between them.
test "each recorder's key files its birds just once, whenever it's sent" (events: Events) {
  set_time_limit(120s)
  with_count(people => {
    _ = appointed(people.admin, "second", `{"is_recorder":true}`)
    var first = Map<(Int, Int), Int>()
    send(edit first, 0, 0, 0)
    for event in events {
      match event {
        :send(recorder, key, contents) => send(edit first, recorder, key, contents)
        :delay(:an_hour) => wait(hour)
        :delay(:two_days) => wait(day * 2)
        :delay(:ten_years) => wait(day * 3_653)
        :crash => {
          kill()
          start([])
        }
        :reappoint => set_duties(log_in("root"), "recorder", `{"is_recorder":true}`)
      }
    }

    for recorder in 0..2 {
      for key in 0..2 {
        for contents in 0..2 { send(edit first, recorder, key, contents) }
      }
    }

    expect log_in("volunteer").get("/editions/1/totals").int_at("birds")
      == first.values().sum(contents => birds_in(contents))
  })
}
