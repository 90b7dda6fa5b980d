import server/scenarios
import ./club { People, with_club, with_server }

with scenarios

test "sacks wait in the order that they came" {
  with_server(() => {
    maja = club.log_in("maja")
    ana = club.add_volunteer(maja, "ana")
    expect club.receive(maja, 500) == 1 and club.receive(maja, 900) == 2

    first = ana.get("/boxes?limit=1")
    expect first.json_at("items.0") == ana.get("/boxes/1").body
    expect first.text_at("items.0.changed.name") == "maja"
    expect ana.get("/boxes?from={first.text_at("next")}").int_at("items.0.cards") == 900
    expect ana.get("/boxes?status=claimed").int_at("items.size") == 0
    expect ana.get("/boxes/3").status() == 404
  })
}

test "only a manager enters a sack, and it has a believable count" {
  with_server(() => {
    maja = club.log_in("maja")
    sack = `{"label":"March","cards":7}`
    expect club.add_volunteer(maja, "ana").post("/boxes", sack).status() == 403
    for cards in ["0", "-1", "50001", "1.5"] {
      expect maja.post("/boxes", sack.replace("7", cards)).status() == 400
    }
  })
}

test "held cards are sorted again once the manager has added their destination" {
  with_club((People { maja, ana, .. }) => {
    _ = club.sort(ana, 1, [997, 0, 0, 0, 3])
    club.save_destination(maja, "JARL", ["JA"], 1_000)
    expect maja.post("/boxes/1/requeue", "").text_at("error") == "not_held"
    expect maja.post("/boxes/2/requeue", "").text_at("status") == "waiting"
    expect club.sort(ana, 2, [3, 0, 0]).text_at("moves.0.destination") == "JARL"
  })
}

test "only held cards are written off, and that's final" {
  with_club((People { maja, ana, .. }) => {
    expect maja.post("/boxes/1/write-off", "").text_at("error") == "not_held"
    _ = club.sort(ana, 1, [997, 0, 0, 0, 3])
    expect maja.post("/boxes/2/write-off", "").text_at("status") == "written_off"
    expect maja.post("/boxes/2/requeue", "").text_at("error") == "not_held"
  })
}
