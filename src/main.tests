// Tests of the whole service. Each route's own tests are beside it, in api/.
import json
import random
import tasks
import server/access_test { Customer }
import server/request_search
import server/scenarios { Reply, TestClient }
import ./api/club { People, with_club, with_server }
import ./call_sign { CallSign }
import ./labels { Label }

with scenarios

fn labels_in(scheme: Reply) -> List<Label> {
  List.filled_by(scheme.int_at("piles.size"), at => Label {
    prefixes: json.decode<List<CallSign>>(scheme.json_at("piles.{at}.prefixes")),
    exceptions: json.decode<List<CallSign>>(scheme.json_at("piles.{at}.exceptions")),
  })
}

// Sorts a box of real cards by the labels in the reply, which have to agree with a lookup.
fn lay_piles(member: TestClient, number: Int, cards: [Text], table_size: Int) -> List<List<Text>> {
  scheme = club.claim_box(member, number, table_size)
  pile_count = scheme.int_at("piles.size")
  expect pile_count <= table_size
  var piles = List.filled(pile_count, List<Text>())
  for call in cards {
    pile = member.get("/boxes/{number}/lookup?call={call}").int_at("pile") - 1
    expect labels.piles_by_reading(labels_in(scheme), CallSign(call)) == [pile]
    piles[pile].push(call)
  }

  piles
}

test "on tables of any size, each card of a sack ends where it belongs" {
  set_time_limit(120s)
  homes: Map<Text, Text> = Map.of_pairs([
    ("DL1AB", "DARC"),
    ("DK2CD", "DARC"),
    ("DL0FR", "REF"),
    ("DL0FRA", "DARC"),
    ("IK2AB", "ARI"),
    ("IS0AB", "SARDINIA"),
    ("F5AB", "REF"),
    ("JA1AB", "JARL"),
    ("9A1A", "HRS"),
    ("ZZ9ZZ", "held"),
  ])
  var rng = random.new(each(0..6))
  with_club((People { maja, ana }) => {
    france = `{"name":"France","prefixes":["F"],"exceptions":["DL0FR"],"expected_cards":250}`
    expect maja.put("/destinations/REF", france).status() == 200
    club.save_destination(maja, "JARL", ["JA"], 280)
    club.save_destination(maja, "HRS", ["9A"], 270)

    var in_box = Map<Int, List<Text>>(), ended = Map<Text, Text>()
    expect maja.post("/boxes/1/withdraw", "").status() == 200
    in_box[club.receive(maja, homes.size)] = homes.keys()
    while ana.get("/boxes").int_at("items.size") > 0 {
      number = ana.get("/boxes").int_at("items.0.number")
      piles = lay_piles(ana, number, in_box[number], 2 + rng.below(3))
      reply = club.report(ana, number, piles.map(pile => Int(pile.size)))
      for i in 0..reply.int_at("moves.size") {
        pile = piles[reply.int_at("moves.{i}.pile") - 1]
        if reply.text_at("moves.{i}.to") == "box" {
          in_box[reply.int_at("moves.{i}.number")] = pile
        } else {
          for call in pile { ended[call] = reply.text_at("moves.{i}.destination") }
        }
      }
    }

    for call in in_box[ana.get("/boxes?status=held").int_at("items.0.number")] {
      ended[call] = "held"
    }

    expect ended == homes
    expect ana.get("/balance").int_at("in_open_bundles") == 9
  })
}

fn report_with_key(member: TestClient) -> Reply {
  club.report(club.with_key(member), 1, [700, 290])
}

test "whatever fails, a report is saved whole or not at all, and a retry doesn't repeat it" {
  set_time_limit(120s)
  with_club((People { ana, .. }) => {
    expect club.claim_box(ana, 1, piles: 2).status() == 201
    before = ana.get("/balance")
    first = simulate(() => report_with_key(ana))
    between = ana.get("/balance")
    expect report_with_key(ana).status() == 201

    after = ana.get("/balance")
    expect after.int_at("in_boxes") == 290 and after.int_at("missing") == 10
    expect after.int_at("in_closed_bundles") == 667 and after.int_at("in_open_bundles") == 33
    expect between.body == after.body
      or (between.body == before.body and first.end is not :status(201))
  })
}

// Leaves a box in each status, so that every route has something to act on.
fn set_up(name: Str) -> Customer {
  maja = club.log_in("maja")
  volunteer = club.add_volunteer(maja, name)
  club.save_destination(maja, "DARC", ["DL"], 9)
  held = List.filled_by(
    4,
    _ => club.sort(volunteer, club.receive(maja, 4), [2, 1]).int_at("moves.1.number"),
  )
  expect maja.post("/boxes/{held[0]}/requeue", "").status() == 200
  expect maja.post("/boxes/{held[1]}/write-off", "").status() == 200
  expect maja.post("/boxes/{club.receive(maja, 5)}/withdraw", "").status() == 200

  bundle = club.sort(volunteer, club.receive(maja, 2), [2, 0]).int_at("moves.0.number")
  expect maja.post("/bundles/{bundle}/recount", `{"cards":2}`).status() == 200
  returned = club.mail_bundles(maja, "DARC", [(bundle, 2)]).int_at("number")
  expect maja.post("/shipments/{returned}/return", "").status() == 200
  expect club.mail_bundles(maja, "DARC", [(bundle, 2)]).status() == 201
  _ = club.sort(volunteer, club.receive(maja, 2), [2, 0])
  expect volunteer.get("/due?days=0").status() == 200

  claimed = club.receive(maja, 3)
  expect club.claim_box(volunteer, claimed, piles: 2).status() == 201
  expect volunteer.get("/boxes/{claimed}/lookup?call=DL1AB").status() == 200
  expect volunteer.get("/lookup?call=DL1AB").status() == 200

  same = json.object().put("old_password", "{name} password").put("new_password", "{name} password")
  Customer {
    people: [scenarios.as_user(name).with_login(volunteer.post("/password", same.finish()))],
    staff: [maja],
    staff_only: [
      "/members/*",
      "PUT /destinations/:code",
      "POST /boxes",
      "POST /boxes/:number/requeue",
      "POST /boxes/:number/write-off",
      "POST /boxes/:number/withdraw",
      "POST /bundles/:number/recount",
      "POST /shipments",
      "POST /shipments/:number/return",
    ],
  }
}

test "strangers can use no route, and volunteers none of the manager's" {
  set_time_limit(5m)
  access_test.run(with_server, set_up, [:shared("/*")])
}

test "no sequence of requests breaks a rule" (seed: request_search.Seed) {
  set_time_limit(120s)
  request_search.run(with_server, seed, set_up)
}
