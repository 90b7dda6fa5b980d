import server/scenarios { TestClient, day, move_clock }
import ./club { People, with_club, with_four_bundles }

with scenarios

fn destinations(member: TestClient, query: Str) -> List<Text> {
  json.decode<Page<DueReply>>(member.get("/due?{query}").body).items.map(item => item.destination)
}

test "closed bundles are due at once, and open ones when they're old enough" {
  with_four_bundles((People { ana, .. }) => {
    expect ana.get("/due").body
      == `{"items":[{"destination":"DARC","bundles":[{"number":1,"cards":100},{"number":2,"cards":100}],"cards":200,"grams":600}],"next":null}`

    all = ana.get("/due?days=0")
    expect all.int_at("items.size") == 2
    expect all.json_at("items.0")
      == `{"destination":"DARC","bundles":[{"number":1,"cards":100},{"number":2,"cards":100},{"number":3,"cards":30}],"cards":230,"grams":690}`
    expect all.json_at("items.1")
      == `{"destination":"ZRS","bundles":[{"number":4,"cards":30}],"cards":30,"grams":90}`

    for days in ["-1", "3651", "1.5", ""] { expect ana.get("/due?days={days}").status() == 400 }
    expect destinations(ana, "days=3650") == ["DARC"]
  })
}

test "an open bundle waits 90 days unless the caller says otherwise, and an empty one isn't due" {
  with_four_bundles(_ => {
    move_clock(day * 90 - 1s)
    maja = club.log_in("maja")
    expect destinations(maja, "") == ["DARC"]
    move_clock(1s)
    expect destinations(maja, "") == ["DARC", "ZRS"]

    expect maja.post("/bundles/4/recount", `{"cards":0}`).status() == 200
    expect destinations(maja, "") == ["DARC"] and destinations(maja, "days=0") == ["DARC"]
  })
}

test "pages go by code, and pass over destinations with nothing due" {
  with_club((People { maja, ana }) => {
    _ = club.sort(ana, 1, [0, 900, 100, 0, 0])
    club.save_destination(maja, "REF", [], 0)

    first = ana.get("/due?days=0&limit=1")
    expect first.int_at("items.size") == 1 and first.text_at("items.0.destination") == "ARI"
    second = ana.get("/due?days=0&limit=1&from={first.text_at("next")}")
    expect second.text_at("items.0.destination") == "REF" and second.json_at("next") == "null"
  })
}

test "the grams that are due add up those that the bundles show" {
  club.with_uneven_bundles((People { ana, .. }) => {
    expect ana.get("/bundles/1").int_at("grams") == 102
    expect ana.get("/bundles/2").int_at("grams") == 2
    expect ana.get("/due?days=0").int_at("items.0.grams") == 104
  })
}
