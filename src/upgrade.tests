// Opens data folders that earlier builds wrote, less their padding.
import server/scenarios { TestClient }
import ./api/club
import ./main

with scenarios

// The last build without shipments wrote this one. DARC has bundles 1 and 2 closed with 100 cards
// each, and bundle 3 open with 30. ZRS has bundle 4, which was recounted from 30 cards to 0.
const before_shipments = embed "before_shipments/"

// The last build without withdrawals wrote this one, which has a box in each of its statuses. Boxes
// 5 and 6 are the same sack of 300, entered twice by Maja.
const before_withdrawals = embed "before_withdrawals/"

// Runs a scene on those files, with a new manager, Nina. Tests use a fast hash, which the folder's
// own manager's password doesn't match.
fn with_old_data(files: [(Str, [u8])], scene: fn(TestClient)) {
  settings = ["DATA=old", "MANAGER_NAME=nina", "MANAGER_PASSWORD=nina password"]
  scenarios.run(main.main, autostart: false, settings: settings, () => {
    for (name, bytes) in files { scenarios.write_file("old/{name}", bytes) }
    scenarios.start([])
    scene(club.log_in("nina"))
  })
}

test "older data opens as it was, and its open bundles count as old enough" {
  with_old_data(before_shipments, nina => {
    expect nina.get("/bundles").json_at("items")
      == `[{"number":4,"destination":"ZRS","status":"open","cards":0,"grams":0,"mailing_grams":2000},{"number":3,"destination":"DARC","status":"open","cards":30,"grams":90,"mailing_grams":300}]`
    expect nina.get("/balance").body
      == `{"received":260,"extra":0,"missing":30,"in_boxes":0,"in_open_bundles":30,"in_closed_bundles":200,"mailed":0,"written_off":0}`
    expect nina.get("/shipments").int_at("items.size") == 0
    expect nina.get("/due?days=3650").json_at("items")
      == `[{"destination":"DARC","bundles":[{"number":1,"cards":100},{"number":2,"cards":100},{"number":3,"cards":30}],"cards":230,"grams":690}]`

    // Neither a new pile nor the mail gives such a bundle a start.
    _ = club.sort(nina, club.receive(nina, 5), [0, 5, 0])
    expect club.mail_bundles(nina, "ZRS", [(4, 5)]).status() == 201
    expect nina.post("/shipments/1/return", "").status() == 200
    expect not nina.get("/bundles/4").body.contains("started")
    expect nina.get("/due?days=3650").int_at("items.1.cards") == 5
  })
}

test "older boxes keep their statuses, and an older sack can be withdrawn" {
  with_old_data(before_withdrawals, nina => {
    for at, status in ["sorted", "held", "sorted", "written_off", "claimed", "waiting"] {
      expect nina.get("/boxes/{at + 1}").text_at("status") == status
    }

    expect nina.get("/boxes?status=withdrawn").int_at("items.size") == 0
    expect nina.get("/balance").body
      == `{"received":800,"extra":0,"missing":4,"in_boxes":607,"in_open_bundles":0,"in_closed_bundles":0,"mailed":180,"written_off":9}`

    expect nina.post("/boxes/6/withdraw", "").text_at("changed.name") == "nina"
    expect nina.get("/balance").body
      == `{"received":500,"extra":0,"missing":4,"in_boxes":307,"in_open_bundles":0,"in_closed_bundles":0,"mailed":180,"written_off":9}`
    expect club.receive(nina, 5) == 7
  })
}

test "an older box's present scheme, or else its next, is number 1" {
  with_old_data(before_withdrawals, nina => {
    expect nina.get("/boxes/5/scheme").int_at("scheme") == 1
    expect nina.delete("/boxes/5/claim").status() == 204
    expect club.claim_box(nina, 5, piles: 2).int_at("scheme") == 2

    expect club.claim_box(nina, 6, piles: 2).int_at("scheme") == 1
    expect club.report(nina, 6, [300, 0]).status() == 201
  })
}
