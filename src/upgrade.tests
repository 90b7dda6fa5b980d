// before_shipments/ is a data folder that the last build without shipments wrote, less its padding.
// DARC has bundles 1 and 2 closed with 100 cards each, and bundle 3 open with 30. ZRS has bundle 4,
// which was recounted from 30 cards to 0.
import server/scenarios
import ./api/club
import ./main

const old_files = embed "before_shipments/"

test "older data opens as it was, and its open bundles count as old enough" with scenarios {
  // Tests use a fast hash, which the folder's own manager's password doesn't match.
  settings: [Str] = ["DATA=old", "MANAGER_NAME=nina", "MANAGER_PASSWORD=nina password"]
  scenarios.run(main.main, autostart: false, settings: settings, () => {
    for (name, bytes) in old_files { scenarios.write_file("old/{name}", bytes) }
    scenarios.start([])
    nina = club.log_in("nina")
    expect nina.get("/bundles").json_at("items")
      == `[{"number":4,"destination":"ZRS","status":"open","cards":0,"grams":0,"mailing_grams":2000},{"number":3,"destination":"DARC","status":"open","cards":30,"grams":90,"mailing_grams":300}]`
    expect nina.get("/balance").body
      == `{"received":260,"extra":0,"missing":30,"in_boxes":0,"in_open_bundles":30,"in_closed_bundles":200,"mailed":0,"written_off":0}`
    expect nina.get("/shipments").int_at("items.size") == 0
    expect nina.get("/due?days=3650").json_at("items")
      == `[{"destination":"DARC","bundles":[{"number":1,"cards":100},{"number":2,"cards":100},{"number":3,"cards":30}],"cards":230,"grams":690}]`

    // Neither a new pile nor the mail gives such a bundle a start.
    _ = club.sort(nina, club.receive(nina, 5), [0, 5, 0])
    expect club.mail_bundles(nina, "ZRS", [(4, 5)]).status() == 201
    expect nina.post("/shipments/1/return", "").status() == 200
    expect not nina.get("/bundles/4").body.contains("started")
    expect nina.get("/due?days=3650").int_at("items.1.cards") == 5
  })
}
