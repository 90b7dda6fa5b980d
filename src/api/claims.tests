import tasks
import server/scenarios { power_loss, start }
import ./club { People, with_club }

with scenarios

test "a claim's scheme fits the table, and outlasts the manager's edits and a power cut" {
  with_club((People { maja, ana }) => {
    expect club.claim_box(ana, 1, piles: 1).status() == 400
    claimed = club.claim_box(ana, 1, piles: 3)
    expect claimed.int_at("piles.size") == 3
    expect claimed.json_at("piles.0.destinations") == `["DARC"]`
    expect claimed.json_at("piles.1.is_finished") == "true"
    expect claimed.json_at("piles.2.destinations") == `["REF","SARDINIA"]`

    club.save_destination(maja, "DARC", [], 900)
    power_loss()
    start([])
    expect ana.get("/boxes/1/scheme").body == claimed.body

    // A new scheme has no pile for the retired destination.
    expect ana.delete("/boxes/1/claim").status() == 204
    expect club.claim_box(ana, 1, piles: 3).json_at("piles.0.destinations") == `["ARI"]`
  })
}

test "a mixed box's scheme goes by today's volumes of its own destinations, and ties by code" {
  with_club((People { maja, ana }) => {
    _ = club.sort(ana, 1, [700, 300])
    club.save_destination(maja, "JARL", ["JA"], 5_000)
    club.save_destination(maja, "SARDINIA", ["IS"], 400)
    club.save_destination(maja, "ARI", ["I"], 50)

    claimed = club.claim_box(ana, 2, piles: 9)
    expect claimed.int_at("piles.size") == 4
    for at, destinations in [`["SARDINIA"]`, `["ARI"]`, `["REF"]`, `[]`] {
      expect claimed.json_at("piles.{at}.destinations") == destinations
    }
  })
}

test "of two volunteers who claim a box at once, one gets it" {
  with_club((People { maja, ana }) => {
    bor = club.add_volunteer(maja, "bor")
    rivals = [ana, bor]
    replies =
      simulate(only: [], () => tasks.map_index(2, i => club.claim_box(rivals[i], 1, piles: 2 + i)))
    expect replies.map(reply => reply.status()).sorted() == [201, 409]

    winner = if replies[0].status() == 201 { 0 } else { 1 }
    expect ana.get("/boxes/1").text_at("changed.name") == rivals[winner].name
    expect ana.get("/boxes/1/scheme").body == replies[winner].body
  })
}

test "a box is released by its holder or a manager, and nobody else" {
  with_club((People { maja, ana }) => {
    bor = club.add_volunteer(maja, "bor")
    expect club.claim_box(ana, 1, piles: 3).status() == 201
    expect bor.delete("/boxes/1/claim").text_at("error") == "not_yours"
    expect maja.delete("/boxes/1/claim").status() == 204
    expect ana.get("/boxes/1/scheme").text_at("error") == "not_claimed"
    expect club.claim_box(bor, 1, piles: 3).status() == 201
  })
}

test "a volunteer holds up to 20 boxes, which return to the queue if they're removed" {
  with_club((People { maja, ana }) => {
    for _ in 0..20 {
      expect club.claim_box(ana, club.receive(maja, 5), piles: 2).status() == 201
    }

    expect club.claim_box(ana, 1, piles: 2).text_at("error") == "too_many_claims"

    id = maja.get("/boxes/2").text_at("changed.member_id")
    expect maja.delete("/members/{id}").status() == 204
    expect maja.get("/boxes?status=waiting").int_at("items.size") == 21
  })
}

test "a scheme has labels, and says where any one card goes" {
  with_club((People { maja, ana }) => {
    claimed = club.claim_box(ana, 1, piles: 3)
    expect claimed.json_at("piles.0.prefixes") == `["DK","DL"]`
    expect claimed.json_at("piles.1.takes_all_others") == "false"
    expect claimed.json_at("piles.2.takes_all_others") == "true"

    club.save_destination(maja, "ARI", ["I", "DL1"], 300)
    for (call, pile) in [("dl1ab", 1), ("IK2AB", 2), ("IS0AB", 3), ("ZZ9ZZ", 3)] {
      expect ana.get("/boxes/1/lookup?call={call}").int_at("pile") == pile
    }
  })
}

test "destinations that expect nothing don't crowd out busy ones, whatever the unit" {
  club.with_server(() => {
    maja = club.log_in("maja")
    idle = List.filled_by(150, at => "Z{at + 1}").sorted()
    for code in idle { club.save_destination(maja, code, [code], 0) }
    for unit in [10, 1, 100_000_000] {
      club.save_destination(maja, "DARC", ["DL"], 6 * unit)
      club.save_destination(maja, "ARI", ["I"], 3 * unit)
      club.save_destination(maja, "REF", ["F"], unit)

      four = club.claim_box(maja, club.receive(maja, 1_000), piles: 4)
      expect club.piles_in(four) == [["DARC"], ["ARI"], ["REF"], idle]
      expect four.json_at("piles.2.is_finished") == "true"
      three = club.claim_box(maja, club.receive(maja, 1_000), piles: 3)
      expect club.piles_in(three) == [["DARC"], ["ARI"], ["REF"] + idle]
      expect three.json_at("piles.1.is_finished") == "true"
    }
  })
}
