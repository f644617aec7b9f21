// A filter that's mistyped is refused, since what it finds would look like a real count.
import server/scenarios { Reply }
import ./mergers { with_orioles }

with scenarios

fn refusal(reply: Reply) -> Text {
  expect reply.status() == 400
  "{reply.text_at("field")}: {reply.text_at("error")}"
}

test "a query name that the route doesn't use is refused, and the reply says which" {
  with_orioles((people, _) => {
    for page in ["totals", "preview", "records"] {
      expect refusal(people.volunteer.get("/editions/3/{page}?regoin=west"))
        == "regoin: unknown_name"
    }

    expect refusal(people.volunteer.get("/editions/3/totals?status=ruled"))
      == "status: unknown_name"
  })
}

test "`filed_as` has to be a name that's been published, though any edition's will do" {
  with_orioles((people, _) => {
    expect refusal(people.volunteer.get("/editions/3/totals?filed_as=northern+oriole"))
      == "filed_as: not_listed"
    for edition in [3, 1] {
      totals = people.volunteer.get("/editions/{edition}/totals?filed_as=Northern+Oriole")
      expect totals.int_at("birds") == 100
    }

    orchard = "totals?filed_as=Orchard+Oriole"
    _ = people.draft(`{"type":"add","species":["Orchard Oriole"]}`)
    expect refusal(people.volunteer.get("/editions/3/{orchard}")) == "filed_as: not_listed"
    expect refusal(people.editor.get("/editions/4/{orchard}")) == "filed_as: not_listed"

    _ = people.publish_draft(4)
    expect people.volunteer.get("/editions/3/{orchard}").int_at("birds") == 0
  })
}
