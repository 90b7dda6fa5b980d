import tasks
import server/scenarios
import ../records { ToBox, ToBundle }
import ./club { People, with_club }

with scenarios

test "finished piles join bundles, and a mixed one is a new job with its own scheme" {
  with_club((People { ana, bor, .. }) => {
    reported = club.sort(ana, 1, [700, 240, 60])
    expect json.decode<ReportReply>(reported.body).moves == [
      :bundle(ToBundle { pile: 1, cards: 667, number: 1, destination: "DARC", closes_it: true }),
      :bundle(ToBundle { pile: 1, cards: 33, number: 2, destination: "DARC", closes_it: false }),
      :bundle(ToBundle { pile: 2, cards: 240, number: 3, destination: "ARI", closes_it: false }),
      :box(ToBox { pile: 3, cards: 60, number: 2 }),
    ]
    expect bor.get("/boxes/1/report").body == reported.body

    waiting = bor.get("/boxes")
    expect waiting.int_at("items.size") == 1 and waiting.int_at("items.0.from_box") == 1
    next = club.claim_box(bor, 2, piles: 8)
    expect next.int_at("piles.size") == 3 and next.json_at("piles.0.destinations") == `["REF"]`
  })
}

test "an empty pile goes nowhere, and unexpected cards are held" {
  with_club((People { ana, .. }) => {
    expect club.sort(ana, 1, [600, 0, 397, 0, 3]).int_at("moves.size") == 3
    expect ana.get("/boxes?status=held").int_at("items.0.cards") == 3
    expect club.claim_box(ana, 2, piles: 5).text_at("error") == "not_waiting"
  })
}

test "a report that's refused leaves the claim as it was" {
  with_club((People { maja, ana, bor }) => {
    expect club.report(ana, 1, [700, 300]).text_at("error") == "not_claimed"
    claimed = club.claim_box(ana, 1, piles: 2)
    for other in [bor, maja] {
      expect club.report(other, 1, [700, 300]).text_at("error") == "not_yours"
    }

    bad_counts: List<List<Int>> = [[], [1_000], [1, 2, 997], [1_001, -1], [100_000, 1]]
    for counts in bad_counts { expect club.report(ana, 1, counts).status() == 400 }
    expect ana.get("/boxes/1/scheme").body == claimed.body
    expect ana.get("/boxes/1/report").status() == 404
  })
}

test "a box that's reported twice at once is counted once" {
  with_club((People { ana, .. }) => {
    expect club.claim_box(ana, 1, piles: 2).status() == 201
    statuses =
      simulate(only: [], () => tasks.map_index(2, _ => club.report(ana, 1, [700, 300]).status()))
    expect statuses.sorted() == [201, 409]
    expect ana.get("/boxes").int_at("items.size") == 1
    expect club.claim_box(ana, 1, piles: 2).text_at("error") == "not_waiting"
  })
}
