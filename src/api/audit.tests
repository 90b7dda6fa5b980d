import server/scenarios
import ./club { People, balance, with_club }

with scenarios

test "each count that doesn't match is recorded, and the balance accounts for every card" {
  with_club((People { maja, ana }) => {
    bor = club.add_volunteer(maja, "bor")
    _ = club.sort(ana, 1, [700, 240, 60])
    expect ana.get("/differences").int_at("items.size") == 0

    expect club.claim_box(bor, 2, piles: 3).status() == 201
    expect bor.post("/boxes/2/report", `{"counts":[50,5,1],"note":"Wet cards"}`).status() == 201
    expect maja.post("/bundles/1/recount", `{"cards":669}`).status() == 200
    expect ana.get("/balance").int_at("in_boxes") == 1
    expect maja.post("/boxes/3/write-off", "").status() == 200
    _ = club.receive(maja, 80)

    [recount, split] = club.differences(ana) else panic("two differ")
    expect recount is Difference { of: :bundle(1), expected: 667, counted: 669, .. }
    expect split is Difference { of: :box(2), expected: 60, counted: 56, note: "Wet cards", .. }
    expect recount.by.name == "maja" and split.by.name == "bor"
    expect balance(ana) == Balance {
      received: 1_080,
      extra: 2,
      missing: 4,
      in_boxes: 80,
      in_open_bundles: 328,
      in_closed_bundles: 669,
      written_off: 1,
    }
  })
}

test "mailed cards leave the balance's open and closed figures" {
  club.with_four_bundles((People { maja, ana }) => {
    expect club.mail_bundles(maja, "DARC", [(1, 100), (3, 30)]).status() == 201
    expect balance(ana)
      == Balance { received: 260, in_open_bundles: 30, in_closed_bundles: 100, mailed: 130 }
  })
}
