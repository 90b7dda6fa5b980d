import tasks
import server/scenarios { TestClient }
import ../records { Difference }
import ./club { People, with_club }

with scenarios

fn counts(member: TestClient, query: Str) -> List<Int> {
  json.decode<Page<BundleReply>>(member.get("/bundles?{query}").body).items
    .map(bundle => bundle.cards)
}

test "bundles are listed newest first, by status and destination" {
  with_club((People { ana, .. }) => {
    _ = club.sort(ana, 1, [700, 240, 60])
    expect counts(ana, "") == [240, 33]
    expect counts(ana, "destination=DARC") == [33]
    expect counts(ana, "status=closed") == [667]
    expect ana.get("/bundles/1").int_at("grams") == 2_001
    expect ana.get("/bundles/4").status() == 404
  })
}

test "two volunteers' piles join the same bundle at once" {
  with_club((People { maja, ana }) => {
    bor = club.add_volunteer(maja, "bor")
    volunteers = [ana, bor]
    expect club.receive(maja, 1_000) == 2
    for i, volunteer in volunteers {
      expect club.claim_box(volunteer, i + 1, piles: 2).status() == 201
    }

    _ = simulate(only: [], () => tasks.map_index(2, i => club.report(volunteers[i], i + 1, [
      400, 600,
    ])))
    expect counts(ana, "status=closed") == [667] and counts(ana, "status=open") == [133]
  })
}

test "a bundle that a recount finds short is open again, and is topped up first" {
  with_club((People { maja, ana }) => {
    _ = club.sort(ana, 1, [700, 300])
    expect ana.post("/bundles/1/recount", `{"cards":660}`).status() == 403
    expect maja.post("/bundles/1/recount", `{"cards":660}`).text_at("status") == "open"
    _ = club.sort(ana, club.receive(maja, 10), [10, 0])
    expect counts(ana, "status=closed") == [667] and counts(ana, "status=open") == [36]
  })
}

test "a destination's new weights apply to its open bundles" {
  with_club((People { maja, ana }) => {
    _ = club.sort(ana, 1, [700, 300])
    lighter = `{"name":"Germany","prefixes":["DL"],"expected_cards":9,"mailing_grams":132,"card_milligrams":4000}`
    expect maja.put("/destinations/DARC", lighter).int_at("mailing_grams") == 132
    expect counts(ana, "status=closed") == [33, 667]
    expect ana.get("/bundles/1").int_at("mailing_grams") == 2_000
  })
}

// Closes bundle 1 at 2,000 g, with 667 cards, and then gives its destination another weight.
fn close_and_reweigh(manager: TestClient, mailing_grams: Int) {
  _ = club.sort(manager, 1, [667, 333])
  germany = json.object().put("name", "Germany").put("prefixes", ["DL"]).put("expected_cards", 900)
  body = germany.put("mailing_grams", mailing_grams).finish()
  expect manager.put("/destinations/DARC", body).status() == 200
}

test "a bundle that a recount opens again fills to its destination's higher weight" {
  with_club((People { maja, ana }) => {
    close_and_reweigh(maja, 3_000)
    expect maja.post("/bundles/1/recount", `{"cards":660}`).text_at("status") == "open"
    _ = club.sort(ana, club.receive(maja, 400), [400, 0])
    expect counts(ana, "status=closed") == [1_000] and counts(ana, "status=open") == [60]
  })
}

test "a short bundle takes no more cards if it has reached its destination's lower weight" {
  with_club((People { maja, ana }) => {
    close_and_reweigh(maja, 500)
    expect maja.post("/bundles/1/recount", `{"cards":660}`).text_at("status") == "closed"
    _ = club.sort(ana, club.receive(maja, 3), [3, 0])
    expect counts(ana, "status=closed") == [660] and counts(ana, "status=open") == [3]
  })
}

test "a closed bundle keeps its own weights if a recount doesn't find it short" {
  with_club((People { maja, .. }) => {
    close_and_reweigh(maja, 3_000)
    recounted = maja.post("/bundles/1/recount", each(`{"cards":667}`, `{"cards":670}`))
    expect recounted.text_at("status") == "closed" and recounted.int_at("mailing_grams") == 2_000
  })
}

test "a recount needs no confirming, splits no bundle, and keeps its note only with a difference" {
  club.with_people((People { maja, .. }) => {
    club.save_destination(maja, "DARC", ["DL"], 900)
    _ = club.sort(maja, club.receive(maja, 100), [100, 0])
    expect maja.post("/bundles/1/recount", `{"cards":100,"note":"Same"}`).status() == 200
    expect club.differences(maja).is_empty()

    expect maja.post("/bundles/1/recount", `{"cards":5000,"note":"Found"}`).status() == 200
    expect club.bundle_at(maja, 1) == "DARC closed 5000 15000g"
    expect maja.get("/bundles/2").status() == 404
    expect club.differences(maja)
      is [Difference { expected: 100, counted: 5_000, note: "Found", .. }]
  })
}

test "a recount of an earlier count is refused, so a pile that has joined since isn't lost" {
  club.with_two_bundles((People { maja, ana }) => {
    heavier = `{"name":"Germany","prefixes":["DL"],"exceptions":[],"expected_cards":950,"card_milligrams":8000}`
    expect maja.put("/destinations/DARC", heavier).status() == 200
    _ = club.sort(ana, club.receive(maja, 40), [0, 40, 0])

    for stale in [`{"cards":298,"expected":300}`, `{"cards":340,"expected":300}`] {
      refused = maja.post("/bundles/2/recount", stale)
      expect refused.status() == 409 and refused.text_at("field") == "expected"
    }

    expect maja.post("/bundles/2/recount", `{"cards":298,"expected":-1}`).status() == 400
    expect maja.get("/bundles/2").int_at("cards") == 340
    expect maja.get("/differences").int_at("items.size") == 0

    expect maja.post("/bundles/2/recount", `{"cards":338,"expected":340}`).status() == 200
    recorded = maja.get("/differences")
    expect recorded.int_at("items.0.expected") == 340 and recorded.int_at("items.0.counted") == 338
    expect maja.post("/bundles/2/recount", `{"cards":337}`).status() == 200

    balance = maja.get("/balance")
    expect balance.int_at("received") == 1_040 and balance.int_at("missing") == 3
    expect balance.int_at("in_open_bundles") == 337 and balance.int_at("in_closed_bundles") == 700
  })
}

test "a recount and a report at once record only the cards that are missing" {
  club.with_two_bundles((People { maja, ana }) => {
    expect club.claim_box(ana, club.receive(maja, 40), piles: 3).status() == 201
    (recounted, reported) = simulate(
      only: [],
      () => tasks.all(
        () => maja.post("/bundles/2/recount", `{"cards":298,"expected":300}`),
        () => club.report(ana, 2, [0, 40, 0]),
      ),
    )
    expect reported.status() == 201

    cards = maja.get("/bundles/2").int_at("cards")
    missing = maja.get("/balance").int_at("missing")
    expect (recounted.status(), cards, missing) is (200, 338, 2) | (409, 340, 0)
  })
}

test "the count that a recount corrects is 0 to 100,000, and isn't null" {
  club.with_two_bundles((People { maja, .. }) => {
    for (body, status) in [
      (`{"cards":1,"expected":null}`, 400),
      (`{"cards":1,"expected":100001}`, 400),
      (`{"cards":1,"expected":100000}`, 409),
      (`{"cards":1,"expected":0}`, 409),
      (`{"cards":0,"expected":300}`, 200),
      (`{"cards":100000,"expected":0}`, 200),
      (`{"cards":300,"expected":100000}`, 200),
    ] {
      expect Int(maja.post("/bundles/2/recount", body).status()) == status
    }

    expect maja.post("/bundles/3/recount", `{"cards":1,"expected":0}`).status() == 404
  })
}

test "a bundle shows the time of the report that made it, whatever happens to it later" {
  with_club((People { maja, ana }) => {
    _ = club.sort(ana, 1, [600, 400])
    started = ana.get("/boxes/1").text_at("changed.at")
    expect ana.get("/bundles/1").text_at("started") == started

    scenarios.move_clock(1h)
    expect maja.post("/bundles/1/recount", `{"cards":0}`).text_at("started") == started
    later = club.receive(maja, 700)
    _ = club.sort(ana, later, [700, 0])
    expect ana.get("/bundles/1").text_at("started") == started
    expect ana.get("/bundles/2").text_at("started")
      == ana.get("/boxes/{later}").text_at("changed.at")
  })
}
