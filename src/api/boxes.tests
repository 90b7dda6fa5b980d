import server/scenarios
import ./club { with_server }

with scenarios

test "sacks wait in the order that they came" {
  with_server(() => {
    maja = club.log_in("maja")
    ana = club.add_volunteer(maja, "ana")
    expect club.receive(maja, 500) == 1 and club.receive(maja, 900) == 2

    first = ana.get("/boxes?limit=1")
    expect first.json_at("items.0") == ana.get("/boxes/1").body
    expect first.text_at("items.0.changed.name") == "maja"
    expect ana.get("/boxes?from={first.text_at("next")}").int_at("items.0.cards") == 900
    expect ana.get("/boxes?status=claimed").int_at("items.size") == 0
    expect ana.get("/boxes/3").status() == 404
  })
}

test "only a manager enters a sack, and it has a believable count" {
  with_server(() => {
    maja = club.log_in("maja")
    sack = `{"label":"March","cards":7}`
    expect club.add_volunteer(maja, "ana").post("/boxes", sack).status() == 403
    for cards in ["0", "-1", "50001", "1.5"] {
      expect maja.post("/boxes", sack.replace("7", cards)).status() == 400
    }
  })
}
