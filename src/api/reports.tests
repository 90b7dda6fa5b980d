import tasks
import server/scenarios { Reply, TestClient }
import ../ledger { Balance }
import ../records { ToBox, ToBundle }
import ./club { People, balance, bundle_at, refusal, with_club, with_key }

with scenarios

test "finished piles join bundles, and a mixed one is a new job with its own scheme" {
  with_club((People { maja, ana }) => {
    bor = club.add_volunteer(maja, "bor")
    reported = club.sort(ana, 1, [700, 240, 60])
    expect json.decode<ReportReply>(reported.body).moves == [
      :bundle(ToBundle { pile: 1, cards: 667, number: 1, destination: "DARC", closes_it: true }),
      :bundle(ToBundle { pile: 1, cards: 33, number: 2, destination: "DARC", closes_it: false }),
      :bundle(ToBundle { pile: 2, cards: 240, number: 3, destination: "ARI", closes_it: false }),
      :box(ToBox { pile: 3, cards: 60, number: 2 }),
    ]
    expect bor.get("/boxes/1/report").body == reported.body

    waiting = bor.get("/boxes")
    expect waiting.int_at("items.size") == 1 and waiting.int_at("items.0.from_box") == 1
    next = club.claim_box(bor, 2, piles: 8)
    expect next.int_at("piles.size") == 3 and next.json_at("piles.0.destinations") == `["REF"]`
  })
}

test "an empty pile goes nowhere, and unexpected cards are held" {
  with_club((People { ana, .. }) => {
    expect club.sort(ana, 1, [600, 0, 397, 0, 3]).int_at("moves.size") == 3
    expect ana.get("/boxes?status=held").int_at("items.0.cards") == 3
    expect club.claim_box(ana, 2, piles: 5).text_at("error") == "not_waiting"
  })
}

test "with no destinations, a sack has one pile, which is held" {
  club.with_people((People { maja, .. }) => {
    scheme = club.claim_box(maja, club.receive(maja, 10), piles: 5)
    expect club.piles_in(scheme) == [[]]
    expect scheme.json_at("piles.0.is_finished") == "false"
    expect scheme.json_at("piles.0.takes_all_others") == "true"

    expect send(maja, 1, `{"counts":[10],"note":"Wet"}`).status() == 201
    expect club.differences(maja).is_empty()
    pile = maja.get("/boxes/2")
    expect pile.text_at("status") == "held" and pile.int_at("cards") == 10
    expect pile.int_at("from_box") == 1 and pile.text_at("label") == "Pile 1 of box 1"
  })
}

test "a report that's refused leaves the claim as it was" {
  with_club((People { maja, ana }) => {
    bor = club.add_volunteer(maja, "bor")
    expect club.report(ana, 1, [700, 300]).text_at("error") == "not_claimed"
    claimed = club.claim_box(ana, 1, piles: 2)
    for other in [bor, maja] {
      expect club.report(other, 1, [700, 300]).text_at("error") == "not_yours"
    }

    bad_counts: List<List<Int>> = [[], [1_000], [1, 2, 997], [1_001, -1], [100_000, 1]]
    for counts in bad_counts { expect club.report(ana, 1, counts).status() == 400 }
    expect ana.get("/boxes/1/scheme").body == claimed.body
    expect ana.get("/boxes/1/report").status() == 404
  })
}

test "a box that's reported twice at once is counted once" {
  with_club((People { ana, .. }) => {
    expect club.claim_box(ana, 1, piles: 2).status() == 201
    statuses =
      simulate(only: [], () => tasks.map_index(2, _ => club.report(ana, 1, [700, 300]).status()))
    expect statuses.sorted() == [201, 409]
    expect ana.get("/boxes").int_at("items.size") == 1
    expect club.claim_box(ana, 1, piles: 2).text_at("error") == "not_waiting"
  })
}

fn send(member: TestClient, number: Int, body: Str) -> Reply {
  member.post("/boxes/{number}/report", body)
}

test "counts that are misplaced or mistyped are refused, and the right ones are then booked" {
  club.with_people((People { maja, ana }) => {
    club.save_destination(maja, "DARC", ["DL"], 900)
    club.save_destination(maja, "ARI", ["I"], 300)

    // Ana sorts a sack, and its piles swap before she claims it again.
    first = club.claim_box(ana, club.receive(maja, 1_000), piles: 3)
    expect club.piles_in(first) == [["DARC"], ["ARI"], []]
    expect maja.delete("/boxes/1/claim").status() == 204
    club.save_destination(maja, "ARI", ["I"], 1_000)
    expect refusal(club.report(ana, 1, [600, 400, 0])) == "409 not_claimed"
    second = club.claim_box(ana, 1, piles: 3)
    expect club.piles_in(second) == [["ARI"], ["DARC"], []]
    for body in [
      `{"counts":[600,400,0]}`,
      `{"counts":[600,400,0],"scheme":1}`,
      `{"counts":[600,400,0],"scheme":3}`,
      `{"counts":[600,400,0],"scheme":1,"confirm":true}`,
      `{"counts":[600,400]}`,
    ] {
      reply = send(ana, 1, body)
      expect reply.status() == 409 and reply.text_at("error") == "scheme_changed"
      expect reply.text_at("message").contains("Check your piles")
    }

    expect first.int_at("scheme") == 1 and second.int_at("scheme") == 2
    expect send(maja, 1, `{"counts":[600,400,0],"scheme":1}`).status() == 403
    expect ana.get("/bundles/1").status() == 404
    expect ana.get("/differences").int_at("items.size") == 0

    // She reports by the new scheme, after a restart.
    scenarios.start([])
    expect ana.get("/boxes/1/scheme").body == second.body
    for field in [
      `"scheme":0`,
      `"scheme":null`,
      `"scheme":"two"`,
      `"scheme":"2"`,
      `"scheme":1.5`,
      `"scheme":2,"confirm":null`,
      `"scheme":2,"confirm":"yes"`,
      `"scheme":2,"confirm":1`,
    ] {
      expect send(ana, 1, "\{\"counts\":[400,600,0],{field}}").status() == 400
    }

    expect send(ana, 1, `{"counts":[400,600,0],"scheme":2}`).status() == 201
    expect bundle_at(ana, 1) == "ARI open 400 1200g" and bundle_at(ana, 2) == "DARC open 600 1800g"

    // A small sack may be 20 cards out.
    expect club.claim_box(ana, club.receive(maja, 100), piles: 3).int_at("scheme") == 1
    before = (ana.get("/boxes/2").body, ana.get("/bundles").body, ana.get("/balance").body)
    for cards in [10_000, 0, 121, 79] {
      reply = club.report(ana, 2, [cards, 0, 0])
      expect reply.status() == 409 and reply.text_at("error") == "far_from_count"
      expect reply.text_at("message").contains("add up to {cards} cards, but the box has 100.")
    }

    for body in [`{"counts":[10000,0]}`, `{"counts":[10000,0],"confirm":true}`] {
      expect refusal(send(ana, 2, body)) == "400 wrong_piles"
    }

    expect (ana.get("/boxes/2").body, ana.get("/bundles").body, ana.get("/balance").body) == before
    expect club.report(ana, 2, [120, 0, 0]).status() == 201
    expect bundle_at(ana, 1) == "ARI open 520 1560g"
    differences = ana.get("/differences")
    expect differences.int_at("items.size") == 1
    expect differences.int_at("items.0.expected") == 100
      and differences.int_at("items.0.counted") == 120

    // A large one may be a tenth out, and either may be further if that's confirmed.
    for _ in 0..2 {
      expect club.claim_box(ana, club.receive(maja, 1_000), piles: 3).status() == 201
    }

    for german in [399, 601] {
      expect refusal(club.report(ana, 3, [500, german, 0])) == "409 far_from_count"
    }

    expect club.report(ana, 3, [500, 400, 0]).status() == 201
    expect refusal(send(ana, 4, `{"counts":[0,0,0],"confirm":false}`)) == "409 far_from_count"
    expect send(ana, 4, `{"counts":[0,0,0],"confirm":true}`).status() == 201
    expect balance(ana) == Balance {
      received: 3_100,
      extra: 20,
      missing: 1_100,
      in_open_bundles: 686,
      in_closed_bundles: 1_334,
    }
  })
}

// The ways in which a claim ends without a report.
type Ending = given_up | released | holder_removed
type Rounds = List<(Ending, Bool)> where it.size <= 5

test "however its claims ended, a box takes only the counts of its present scheme" (
  rounds: Rounds,
) {
  set_time_limit(120s)
  with_club((People { maja, ana }) => {
    var holder = copy ana
    var schemes: List<Reply> = [club.claim_box(holder, 1, piles: 3)]
    for at, (ending, is_italy_busiest) in rounds {
      match ending {
        :given_up => expect holder.delete("/boxes/1/claim").status() == 204
        :released => expect maja.delete("/boxes/1/claim").status() == 204
        :holder_removed => {
          id = maja.get("/boxes/1").text_at("changed.member_id")
          expect maja.delete("/members/{id}").status() == 204
          holder = club.add_volunteer(maja, "helper{at}")
        }
      }

      club.save_destination(maja, "ARI", ["I"], if is_italy_busiest { 1_000 } else { 300 })
      schemes.push(club.claim_box(holder, 1, piles: 3))
    }

    // The sack has 600 German cards and 400 Italian ones, and is reported by each scheme in turn.
    for at, scheme in schemes {
      counts = club.piles_in(scheme).map(pile => match pile {
        ["DARC"] => 600
        ["ARI"] => 400
        else => 0
      })

      reply = send(holder, 1, json.object().put("scheme", at + 1).put("counts", counts).finish())
      expect reply.status() == if at == rounds.size { 201 } else { 409 }
      expect scheme.int_at("scheme") == at + 1
    }

    expect [1, 2].map(number => bundle_at(maja, number)).sorted()
      == ["ARI open 400 1200g", "DARC open 600 1800g"]
  })
}

test "a report that races with a release and a new claim is only booked by its own scheme" {
  with_club((People { maja, ana }) => {
    expect club.claim_box(ana, 1, piles: 3).status() == 201
    club.save_destination(maja, "ARI", ["I"], 1_000)
    (reported, _, _) = simulate(
      only: [],
      () => tasks.all(
        () => club.report(ana, 1, [600, 400, 0]),
        () => maja.delete("/boxes/1/claim"),
        () => club.claim_box(ana, 1, piles: 3),
      ),
    )

    if reported.status() == 201 {
      expect bundle_at(ana, 1) == "DARC open 600 1800g"
    } else {
      expect refusal(reported) is "409 not_claimed" | "409 scheme_changed"
      expect ana.get("/bundles/1").status() == 404
    }
  })
}

test "a confirmation overrides no other check" {
  with_club((People { maja, ana }) => {
    bor = club.add_volunteer(maja, "bor")
    slip = `{"counts":[10000,0],"confirm":true}`
    expect refusal(send(ana, 1, slip)) == "409 not_claimed"
    expect club.claim_box(ana, 1, piles: 2).status() == 201
    expect refusal(send(bor, 1, slip)) == "403 not_yours"
    expect send(ana, 1, `{"counts":[100000,1],"confirm":true}`).text_at("field") == "counts"

    // The refusal doesn't use up a key, so the confirmed report can be sent under the same one.
    expect refusal(club.report(with_key(ana), 1, [10_000, 0])) == "409 far_from_count"
    expect send(with_key(ana), 1, slip).status() == 201
    expect ana.get("/balance").int_at("extra") == 9_000
  })
}
