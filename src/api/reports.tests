import tasks
import server/scenarios { Reply, TestClient }
import ../ledger { Balance }
import ../records { Difference, ToBox, ToBundle }
import ./club { People, balance, bundle_at, refusal, with_club, with_key }

with scenarios

test "finished piles join bundles, and a mixed one is a new job with its own scheme" {
  with_club((People { maja, ana }) => {
    bor = club.add_volunteer(maja, "bor")
    reported = club.sort(ana, 1, [700, 240, 60])
    expect json.decode<ReportReply>(reported.body).moves == [
      :bundle(ToBundle { pile: 1, cards: 667, number: 1, destination: "DARC", closes_it: true }),
      :bundle(ToBundle { pile: 1, cards: 33, number: 2, destination: "DARC", closes_it: false }),
      :bundle(ToBundle { pile: 2, cards: 240, number: 3, destination: "ARI", closes_it: false }),
      :box(ToBox { pile: 3, cards: 60, number: 2 }),
    ]
    expect bor.get("/boxes/1/report").body == reported.body

    waiting = bor.get("/boxes")
    expect waiting.int_at("items.size") == 1 and waiting.int_at("items.0.from_box") == 1
    next = club.claim_box(bor, 2, piles: 8)
    expect next.int_at("piles.size") == 3 and next.json_at("piles.0.destinations") == `["REF"]`
  })
}

test "an empty pile goes nowhere, and unexpected cards are held" {
  with_club((People { ana, .. }) => {
    expect club.sort(ana, 1, [600, 0, 397, 0, 3]).int_at("moves.size") == 3
    expect ana.get("/boxes?status=held").int_at("items.0.cards") == 3
    expect club.claim_box(ana, 2, piles: 5).text_at("error") == "not_waiting"
  })
}

test "with no destinations, a sack has one pile, which is held" {
  club.with_people((People { maja, .. }) => {
    scheme = club.claim_box(maja, club.receive(maja, 10), piles: 5)
    expect club.piles_in(scheme) == [[]]
    expect scheme.json_at("piles.0.is_finished") == "false"
    expect scheme.json_at("piles.0.takes_all_others") == "true"

    expect send(maja, 1, `{"counts":[10],"note":"Wet"}`).status() == 201
    expect club.differences(maja).is_empty()
    pile = maja.get("/boxes/2")
    expect pile.text_at("status") == "held" and pile.int_at("cards") == 10
    expect pile.int_at("from_box") == 1 and pile.text_at("label") == "Pile 1 of box 1"
  })
}

test "a report that's refused leaves the claim as it was" {
  with_club((People { maja, ana }) => {
    bor = club.add_volunteer(maja, "bor")
    expect club.report(ana, 1, [700, 300]).text_at("error") == "not_claimed"
    claimed = club.claim_box(ana, 1, piles: 2)
    for other in [bor, maja] {
      expect club.report(other, 1, [700, 300]).text_at("error") == "not_yours"
    }

    bad_counts: List<List<Int>> = [[], [1_000], [1, 2, 997], [1_001, -1], [100_000, 1]]
    for counts in bad_counts { expect club.report(ana, 1, counts).status() == 400 }
    expect ana.get("/boxes/1/scheme").body == claimed.body
    expect ana.get("/boxes/1/report").status() == 404
  })
}

test "a box that's reported twice at once is counted once" {
  with_club((People { ana, .. }) => {
    expect club.claim_box(ana, 1, piles: 2).status() == 201
    statuses =
      simulate(only: [], () => tasks.map_index(2, _ => club.report(ana, 1, [700, 300]).status()))
    expect statuses.sorted() == [201, 409]
    expect ana.get("/boxes").int_at("items.size") == 1
    expect club.claim_box(ana, 1, piles: 2).text_at("error") == "not_waiting"
  })
}

fn send(member: TestClient, number: Int, body: Str) -> Reply {
  member.post("/boxes/{number}/report", body)
}

// Ana claims box 1 for three piles, and the first two swap before she claims it again. Returns the
// second scheme.
fn claim_twice(maja: TestClient, ana: TestClient) -> Reply {
  first = club.claim_box(ana, 1, piles: 3)
  expect first.int_at("scheme") == 1 and club.piles_in(first)[..2] == [["DARC"], ["ARI"]]
  expect maja.delete("/boxes/1/claim").status() == 204
  club.save_destination(maja, "ARI", ["I"], 1_000)

  second = club.claim_box(ana, 1, piles: 3)
  expect second.int_at("scheme") == 2 and club.piles_in(second)[..2] == [["ARI"], ["DARC"]]
  second
}

// What a refused report has to leave as it was.
fn books(member: TestClient) -> List<Text> {
  ["/boxes?status=claimed", "/bundles", "/bundles?status=closed", "/differences", "/balance"].map(
    path => member.get(path).body
  )
}

test "a report for any scheme but the present one is refused, whatever its counts" {
  with_club((People { maja, ana }) => {
    _ = claim_twice(maja, ana)
    before = books(ana)
    for body in [
      `{"counts":[600,400,0]}`,
      `{"counts":[600,400,0],"scheme":1}`,
      `{"counts":[600,400,0],"scheme":3}`,
      `{"counts":[600,400,0],"scheme":1,"confirm":true}`,
      `{"counts":[600,400]}`,
    ] {
      reply = send(ana, 1, body)
      expect refusal(reply) == "409 scheme_changed"
      expect reply.text_at("message").contains("Check your piles")
    }

    expect books(ana) == before
  })
}

test "a box's status and its holder are checked before its scheme's number" {
  with_club((People { maja, ana }) => {
    _ = claim_twice(maja, ana)
    outdated = `{"counts":[600,400,0],"scheme":1}`
    expect refusal(send(maja, 1, outdated)) == "403 not_yours"
    expect maja.delete("/boxes/1/claim").status() == 204
    expect refusal(send(ana, 1, outdated)) == "409 not_claimed"
  })
}

test "a box's second scheme outlasts a restart, and the counts are booked by it" {
  with_club((People { maja, ana }) => {
    second = claim_twice(maja, ana)
    scenarios.start([])
    expect ana.get("/boxes/1/scheme").body == second.body
    expect send(ana, 1, `{"counts":[400,600,0],"scheme":2}`).status() == 201
    expect bundle_at(ana, 1) == "ARI open 400 1200g" and bundle_at(ana, 2) == "DARC open 600 1800g"
  })
}

test "each box numbers its own schemes" {
  with_club((People { maja, ana }) => {
    _ = claim_twice(maja, ana)
    expect club.claim_box(ana, club.receive(maja, 100), piles: 3).int_at("scheme") == 1
  })
}

test "a report's scheme is a whole number from 1, and its confirmation is true or false" {
  with_club((People { maja, ana }) => {
    _ = claim_twice(maja, ana)
    for field in [
      `"scheme":0`,
      `"scheme":null`,
      `"scheme":"two"`,
      `"scheme":"2"`,
      `"scheme":1.5`,
      `"scheme":2,"confirm":null`,
      `"scheme":2,"confirm":"yes"`,
      `"scheme":2,"confirm":1`,
    ] {
      expect send(ana, 1, "\{\"counts\":[400,600,0],{field}}").status() == 400
    }
  })
}

test "a small sack's report may be 20 cards out, and no more" {
  with_club((People { maja, ana }) => {
    expect club.claim_box(ana, club.receive(maja, 100), piles: 3).status() == 201
    before = books(ana)
    for cards in [10_000, 0, 121, 79] {
      reply = club.report(ana, 2, [cards, 0, 0])
      expect refusal(reply) == "409 far_from_count"
      expect reply.text_at("message").contains("add up to {cards} cards, but the box has 100.")
    }

    expect books(ana) == before
    expect club.report(ana, 2, [120, 0, 0]).status() == 201
    expect bundle_at(ana, 1) == "DARC open 120 360g"
    expect club.differences(ana) is [Difference { expected: 100, counted: 120, .. }]
  })
}

test "a large sack's report may be a tenth out, and no more" {
  with_club((People { ana, .. }) => {
    expect club.claim_box(ana, 1, piles: 3).status() == 201
    for italian in [199, 401] {
      expect refusal(club.report(ana, 1, [700, italian, 0])) == "409 far_from_count"
    }

    expect club.report(ana, 1, [700, 200, 0]).status() == 201
    expect balance(ana)
      == Balance { received: 1_000, missing: 100, in_open_bundles: 233, in_closed_bundles: 667 }
  })
}

test "a report that's further out is accepted once it's confirmed" {
  with_club((People { ana, .. }) => {
    expect club.claim_box(ana, 1, piles: 3).status() == 201
    expect refusal(send(ana, 1, `{"counts":[0,0,0],"confirm":false}`)) == "409 far_from_count"
    expect send(ana, 1, `{"counts":[0,0,0],"confirm":true}`).status() == 201
    expect balance(ana) == Balance { received: 1_000, missing: 1_000 }
  })
}

test "the number of piles is checked before their total, even if that's confirmed" {
  with_club((People { ana, .. }) => {
    expect club.claim_box(ana, 1, piles: 3).status() == 201
    before = books(ana)
    for body in [`{"counts":[10000,0]}`, `{"counts":[10000,0],"confirm":true}`] {
      expect refusal(send(ana, 1, body)) == "400 wrong_piles"
    }

    expect books(ana) == before
  })
}

// The ways in which a claim ends without a report.
type Ending = given_up | released | holder_removed
type Rounds = List<(Ending, Bool)> where it.size <= 5

test "however its claims ended, a box takes only the counts of its present scheme" (
  rounds: Rounds,
) {
  set_time_limit(120s)
  with_club((People { maja, ana }) => {
    var holder = copy ana
    var schemes: List<Reply> = [club.claim_box(holder, 1, piles: 3)]
    for at, (ending, is_italy_busiest) in rounds {
      match ending {
        :given_up => expect holder.delete("/boxes/1/claim").status() == 204
        :released => expect maja.delete("/boxes/1/claim").status() == 204
        :holder_removed => {
          id = maja.get("/boxes/1").text_at("changed.member_id")
          expect maja.delete("/members/{id}").status() == 204
          holder = club.add_volunteer(maja, "helper{at}")
        }
      }

      club.save_destination(maja, "ARI", ["I"], if is_italy_busiest { 1_000 } else { 300 })
      schemes.push(club.claim_box(holder, 1, piles: 3))
    }

    // The sack has 600 German cards and 400 Italian ones, and is reported by each scheme in turn.
    for at, scheme in schemes {
      counts = club.piles_in(scheme).map(pile => match pile {
        ["DARC"] => 600
        ["ARI"] => 400
        else => 0
      })

      reply = send(holder, 1, json.object().put("scheme", at + 1).put("counts", counts).finish())
      expect reply.status() == if at == rounds.size { 201 } else { 409 }
      expect scheme.int_at("scheme") == at + 1
    }

    expect [1, 2].map(number => bundle_at(maja, number)).sorted()
      == ["ARI open 400 1200g", "DARC open 600 1800g"]
  })
}

test "a report that races with a release and a new claim is only booked by its own scheme" {
  with_club((People { maja, ana }) => {
    expect club.claim_box(ana, 1, piles: 3).status() == 201
    club.save_destination(maja, "ARI", ["I"], 1_000)
    (reported, _, _) = simulate(
      only: [],
      () => tasks.all(
        () => club.report(ana, 1, [600, 400, 0]),
        () => maja.delete("/boxes/1/claim"),
        () => club.claim_box(ana, 1, piles: 3),
      ),
    )

    if reported.status() == 201 {
      expect bundle_at(ana, 1) == "DARC open 600 1800g"
    } else {
      expect refusal(reported) is "409 not_claimed" | "409 scheme_changed"
      expect ana.get("/bundles/1").status() == 404
    }
  })
}

test "a confirmation overrides no other check" {
  with_club((People { maja, ana }) => {
    bor = club.add_volunteer(maja, "bor")
    slip = `{"counts":[10000,0],"confirm":true}`
    expect refusal(send(ana, 1, slip)) == "409 not_claimed"
    expect club.claim_box(ana, 1, piles: 2).status() == 201
    expect refusal(send(bor, 1, slip)) == "403 not_yours"
    expect send(ana, 1, `{"counts":[100000,1],"confirm":true}`).text_at("field") == "counts"

    // The refusal doesn't use up a key, so the confirmed report can be sent under the same one.
    expect refusal(club.report(with_key(ana), 1, [10_000, 0])) == "409 far_from_count"
    expect send(with_key(ana), 1, slip).status() == 201
    expect ana.get("/balance").int_at("extra") == 9_000
  })
}
