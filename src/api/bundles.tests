import tasks
import server/scenarios { TestClient }
import ./club { People, with_club }

with scenarios

fn counts(member: TestClient, query: Str) -> List<Int> {
  json.decode<Page<BundleReply>>(member.get("/bundles?{query}").body).items
    .map(bundle => bundle.cards)
}

test "bundles are listed newest first, by status and destination" {
  with_club((People { ana, .. }) => {
    _ = club.sort(ana, 1, [700, 240, 60])
    expect counts(ana, "") == [240, 33]
    expect counts(ana, "destination=DARC") == [33]
    expect counts(ana, "status=closed") == [667]
    expect ana.get("/bundles/1").int_at("grams") == 2_001
    expect ana.get("/bundles/4").status() == 404
  })
}

test "two volunteers' piles join the same bundle at once" {
  with_club((People { maja, ana, bor }) => {
    volunteers = [ana, bor]
    expect club.receive(maja, 1_000) == 2
    for i, volunteer in volunteers {
      expect club.claim_box(volunteer, i + 1, piles: 2).status() == 201
    }

    _ = simulate(only: [], () => tasks.map_index(2, i => club.report(volunteers[i], i + 1, [
      400, 600,
    ])))
    expect counts(ana, "status=closed") == [667] and counts(ana, "status=open") == [133]
  })
}

test "a bundle that a recount finds short is open again, and is topped up first" {
  with_club((People { maja, ana, .. }) => {
    _ = club.sort(ana, 1, [700, 300])
    expect ana.post("/bundles/1/recount", `{"cards":660}`).status() == 403
    expect maja.post("/bundles/1/recount", `{"cards":660}`).text_at("status") == "open"
    _ = club.sort(ana, club.receive(maja, 10), [10, 0])
    expect counts(ana, "status=closed") == [667] and counts(ana, "status=open") == [36]
  })
}

test "a destination's new weights apply to its open bundles" {
  with_club((People { maja, ana, .. }) => {
    _ = club.sort(ana, 1, [700, 300])
    lighter = `{"name":"Germany","prefixes":["DL"],"expected_cards":9,"mailing_grams":132,"card_milligrams":4000}`
    expect maja.put("/destinations/DARC", lighter).int_at("mailing_grams") == 132
    expect counts(ana, "status=closed") == [33, 667]
    expect ana.get("/bundles/1").int_at("mailing_grams") == 2_000
  })
}

test "a bundle that a recount opens again still has the weights that it closed with" {
  with_club((People { maja, ana, .. }) => {
    _ = club.sort(ana, 1, [667, 333])
    lighter = `{"name":"Germany","prefixes":["DL"],"expected_cards":9,"mailing_grams":132}`
    expect maja.put("/destinations/DARC", lighter).status() == 200
    reopened = maja.post("/bundles/1/recount", `{"cards":660}`)
    expect reopened.text_at("status") == "open" and reopened.int_at("mailing_grams") == 2_000
  })
}
