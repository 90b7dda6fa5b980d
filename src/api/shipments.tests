import tasks
import server/scenarios { Reply, TestClient }
import ../ledger { Balance }
import ./club {
  People, balance, bundle_at, listed, mail_bundles, refusal, with_four_bundles, with_key,
}

with scenarios

// A shipment's number, cards and grams.
fn figures(shipment: Reply) -> (Int, Int, Int) {
  (shipment.int_at("number"), shipment.int_at("cards"), shipment.int_at("grams"))
}

test "a shipment records its bundles, which are then mailed" {
  with_four_bundles((People { maja, ana }) => {
    body = `{"destination":"DARC","bundles":[{"number":3,"cards":30},{"number":1,"cards":100}],"note":"RR123SI"}`
    mailed = maja.post("/shipments", body)
    expect mailed.status() == 201 and mailed.text_at("by.name") == "maja"
    expect mailed.is_time_near("by.at", 0s)
    expect mailed.body
      == `{"number":1,"destination":"DARC","status":"mailed","bundles":[{"number":1,"cards":100,"grams":300},{"number":3,"cards":30,"grams":90}],"cards":130,"grams":390,"note":"RR123SI","by":`
        + "{mailed.json_at("by")}}"
    expect ana.get("/shipments/1").body == mailed.body and ana.get("/shipments/2").status() == 404

    expect bundle_at(ana, 3) == "DARC mailed 30 90g"
      and ana.get("/bundles/3").int_at("shipment") == 1
    expect listed(ana, "/bundles?status=mailed&destination=DARC") == [3, 1]
    expect listed(ana, "/bundles?status=closed") == [2] and listed(ana, "/bundles") == [4]
  })
}

test "the first bundle at fault refuses the whole shipment, for the first of its faults" {
  with_four_bundles((People { maja, .. }) => {
    expect mail_bundles(maja, "DARC", [(2, 100)]).status() == 201
    cases: List<(Text, List<(Int, Int)>, Text, Int)> = [
      ("DARC", [(1, 100), (0, 1)], "404 not_found", 1),
      ("DARC", [(1, 100), (9, 1)], "404 not_found", 1),
      ("DARC", [(2, 100)], "409 already_mailed", 0),
      ("ZRS", [(4, 30), (2, 99)], "409 already_mailed", 1),
      ("DARC", [(3, 30), (1, 100), (4, 29)], "409 wrong_destination", 2),
      ("NOWHERE", [(1, 100)], "409 wrong_destination", 0),
      ("DARC", [(3, 31), (9, 1), (1, 99)], "409 count_changed", 0),
      ("DARC", [(1, 100), (3, 29)], "409 count_changed", 1),
      ("DARC", [(1, 100_000)], "409 count_changed", 0),
    ]
    for (destination, bundles, answer, at) in cases {
      refused = mail_bundles(maja, destination, bundles)
      expect refusal(refused) == answer and refused.text_at("field") == "bundles[{at}]"
    }

    expect listed(maja, "/bundles?status=mailed") == [2]
      and maja.get("/shipments/2").status() == 404
    expect bundle_at(maja, 1) == "DARC closed 100 300g"
  })
}

test "a shipment takes 1 to 200 different bundles, each with 1 to 100,000 cards" {
  with_four_bundles((People { maja, .. }) => {
    malformed: List<List<(Int, Int)>> = [
      [],
      [(1, 100), (1, 100)],
      [(9, 1), (1, 100), (3, 30), (1, 99)],
      [(9, 1), (1, 0)],
      [(1, 100_001)],
      List.filled_by(201, at => (at + 5, 1)),
    ]
    for bundles in malformed { expect mail_bundles(maja, "DARC", bundles).status() == 400 }
    expect mail_bundles(maja, "darc", [(1, 100)]).status() == 400
    expect mail_bundles(maja, "DARC", List.filled_by(200, at => (at + 5, 1))).status() == 404
    expect listed(maja, "/shipments").is_empty()
  })
}

test "only a manager mails bundles" {
  with_four_bundles((People { ana, .. }) => {
    expect mail_bundles(ana, "DARC", [(1, 100)]).status() == 403
    expect listed(ana, "/shipments").is_empty() and bundle_at(ana, 1) == "DARC closed 100 300g"
  })
}

test "mailed bundles, of any destination, are listed as mailed and are no longer due" {
  with_four_bundles((People { maja, ana }) => {
    expect mail_bundles(maja, "DARC", [(3, 30), (1, 100)]).status() == 201
    expect mail_bundles(maja, "ZRS", [(4, 30)]).status() == 201
    expect listed(ana, "/bundles?status=mailed") == [4, 3, 1]
    expect ana.get("/due?days=0").json_at("items")
      == `[{"destination":"DARC","bundles":[{"number":2,"cards":100}],"cards":100,"grams":300}]`
    expect balance(ana) == Balance { received: 260, mailed: 160, in_closed_bundles: 100 }
  })
}

test "no pile, new weight or recount touches a mailed bundle" {
  with_four_bundles((People { maja, ana }) => {
    expect mail_bundles(maja, "DARC", [(3, 30)]).status() == 201
    expect club.sort(ana, club.receive(maja, 10), [10, 0, 0]).int_at("moves.0.number") == 5
    club.set_german_weights(maja, 100, 4_000)
    for body in [
      `{"cards":29}`,
      `{"cards":30}`,
      `{"cards":30,"expected":30}`,
      `{"cards":29,"expected":7}`,
    ] {
      expect refusal(maja.post("/bundles/3/recount", body)) == "409 already_mailed"
    }

    expect bundle_at(ana, 3) == "DARC mailed 30 90g" and bundle_at(ana, 5) == "DARC open 10 40g"
    expect ana.get("/bundles/3").int_at("shipment") == 1
    expect listed(ana, "/bundles?destination=DARC") == [5]
  })
}

test "a retired destination's bundles can be mailed, and a shipment adds up the grams that they show" {
  club.with_uneven_bundles((People { maja, .. }) => {
    club.save_destination(maja, "DARC", [], 0)
    expect mail_bundles(maja, "DARC", [(1, 38), (2, 1)]).int_at("grams") == 104
  })
}

test "a return is recorded once, and gives the bundles back to be mailed anew" {
  with_four_bundles((People { maja, ana }) => {
    before = [ana.get("/bundles/1").body, ana.get("/bundles/3").body, ana.get("/balance").body]
    mailed = mail_bundles(maja, "DARC", [(1, 100), (3, 30)])
    scenarios.move_clock(1h)
    returned = maja.post("/shipments/1/return", "")
    expect returned.status() == 200 and returned.text_at("status") == "returned"
    expect returned.text_at("returned_by.name") == "maja"
      and returned.is_time_near("returned_by.at", 0s)
    expect returned.json_at("by") == mailed.json_at("by")
    expect before
      == [ana.get("/bundles/1").body, ana.get("/bundles/3").body, ana.get("/balance").body]
    for number in [1, 3] {
      expect not ana.get("/bundles/{number}").body.contains("shipment")
    }

    expect maja.post("/shipments/9/return", "").status() == 404

    // A second return mustn't take a bundle out of the shipment that has it now.
    expect mail_bundles(maja, "DARC", [(3, 30)]).int_at("number") == 2
    expect refusal(maja.post("/shipments/1/return", "")) == "409 already_returned"
    expect ana.get("/bundles/3").int_at("shipment") == 2
    expect ana.get("/shipments/1").body == returned.body
  })
}

test "a returned bundle keeps its weights if it was closed, and otherwise gets the current ones" {
  (mailing_grams, light) =
    each((120, "DARC closed 30 120g"), (121, "DARC open 30 120g"), (5_000, "DARC open 30 120g"))
  with_four_bundles((People { maja, ana }) => {
    expect mail_bundles(maja, "DARC", [(1, 100), (3, 30)]).status() == 201
    club.set_german_weights(maja, mailing_grams, 4_000)
    expect maja.post("/shipments/1/return", "").int_at("grams") == 390
    expect bundle_at(ana, 1) == "DARC closed 100 300g" and bundle_at(ana, 3) == light
    expect ana.get("/bundles/1").int_at("mailing_grams") == 300
    expect ana.get("/bundles/3").int_at("mailing_grams") == mailing_grams
    expect club.differences(ana).is_empty()
  })
}

test "a returned bundle is recounted and mailed anew, and its first shipment keeps its figures" {
  with_four_bundles((People { maja, ana }) => {
    expect mail_bundles(maja, "DARC", [(1, 100), (3, 30)]).status() == 201
    club.set_german_weights(maja, 100, 4_000)
    expect maja.post("/shipments/1/return", "").status() == 200
    expect balance(ana) == Balance { received: 260, in_closed_bundles: 230, in_open_bundles: 30 }

    expect maja.post("/bundles/1/recount", `{"cards":98,"expected":100}`).status() == 200
    expect bundle_at(ana, 1) == "DARC closed 98 392g"
    expect figures(mail_bundles(maja, "DARC", [(1, 98)])) == (2, 98, 392)
    expect figures(ana.get("/shipments/1")) == (1, 130, 390)
  })
}

test "an open bundle that's returned keeps its start, and is filled before a newer one" {
  with_four_bundles((People { maja, ana }) => {
    started = ana.get("/bundles/4").text_at("started")
    expect mail_bundles(maja, "ZRS", [(4, 30)]).status() == 201
    _ = club.sort(ana, club.receive(maja, 5), [0, 5, 0])
    expect listed(ana, "/bundles?destination=ZRS") == [5]

    expect maja.post("/shipments/1/return", "").status() == 200
    expect bundle_at(ana, 4) == "ZRS open 30 90g"
      and ana.get("/bundles/4").text_at("started") == started
    _ = club.sort(ana, club.receive(maja, 7), [0, 7, 0])
    expect bundle_at(ana, 4) == "ZRS open 37 111g" and bundle_at(ana, 5) == "ZRS open 5 15g"
  })
}

test "shipments are listed newest first, by status and destination" {
  with_four_bundles((People { maja, ana }) => {
    for (destination, number, cards) in [
      ("DARC", 1, 100),
      ("ZRS", 4, 30),
      ("DARC", 3, 30),
      ("DARC", 2, 100),
    ] {
      expect mail_bundles(maja, destination, [(number, cards)]).status() == 201
    }

    expect maja.post("/shipments/3/return", "").status() == 200
    expect listed(ana, "/shipments") == [4, 2, 1]
      and listed(ana, "/shipments?status=returned") == [3]
    expect listed(ana, "/shipments?destination=DARC") == [4, 1]
    expect listed(ana, "/shipments?status=returned&destination=DARC") == [3]
    expect listed(ana, "/shipments?status=returned&destination=ZRS").is_empty()
    expect ana.get("/shipments?status=open").status() == 400

    first = ana.get("/shipments?limit=2")
    expect first.json_at("items.0") == ana.get("/shipments/4").body
    expect listed(ana, "/shipments?limit=2&from={first.text_at("next")}") == [1]
  })
}

test "shipments, returns and their bundles outlast a kill" {
  with_four_bundles((People { maja, ana }) => {
    expect mail_bundles(maja, "DARC", [(1, 100), (3, 30)]).status() == 201
    expect figures(mail_bundles(maja, "ZRS", [(4, 30)])) == (2, 30, 90)
    for number in [1, 2] {
      expect maja.post("/shipments/{number}/return", "").status() == 200
    }

    expect maja.post("/bundles/1/recount", `{"cards":98}`).status() == 200
    expect mail_bundles(maja, "DARC", [(1, 98)]).status() == 201

    scenarios.kill()
    scenarios.start([])
    expect listed(ana, "/shipments") == [3] and listed(ana, "/shipments?status=returned") == [2, 1]
    expect balance(ana) == Balance {
      received: 260,
      missing: 2,
      mailed: 98,
      in_closed_bundles: 100,
      in_open_bundles: 60,
    }
  })
}

test "a pile that joins while the manager packs is never mailed uncounted" {
  with_four_bundles((People { maja, ana }) => {
    expect club.claim_box(ana, club.receive(maja, 10), piles: 3).status() == 201
    (mailed, reported) = simulate(
      only: [],
      () => tasks.all(
        () => mail_bundles(maja, "DARC", [(1, 100), (3, 30)]),
        () => club.report(ana, 2, [10, 0, 0]),
      ),
    )

    outcome =
      (mailed.status(), reported.int_at("moves.0.number"), bundle_at(ana, 3), balance(ana).mailed)
    expect outcome is (201, 5, "DARC mailed 30 90g", 130) | (409, 3, "DARC open 40 120g", 0)
  })
}

test "of two shipments and a recount at once, only one gets a bundle that they share" {
  with_four_bundles((People { maja, .. }) => {
    replies = simulate(only: [], () => tasks.map_index(3, at => match at {
      0 => mail_bundles(maja, "DARC", [(1, 100), (3, 30)])
      1 => mail_bundles(maja, "DARC", [(2, 100), (3, 30)])
      else => maja.post("/bundles/3/recount", `{"cards":29}`)
    }))

    outcome = (replies.map(reply => reply.status()), listed(maja, "/bundles?status=mailed"))
    expect outcome is ([201, 409, 409], [3, 1]) | ([409, 201, 409], [3, 2]) | ([409, 409, 200], [])
  })
}

test "whatever fails, a shipment is saved whole or not at all, and a retry doesn't repeat it" {
  set_time_limit(120s)
  with_four_bundles((People { maja, .. }) => {
    first = simulate(() => mail_bundles(with_key(maja), "DARC", [(1, 100), (3, 30)]))
    between = (listed(maja, "/shipments"), listed(maja, "/bundles?status=mailed"))
    expect between is ([1], [3, 1]) or (between is ([], []) and first.end is not :status(201))

    retried = mail_bundles(with_key(maja), "DARC", [(1, 100), (3, 30)])
    expect retried.status() == 201 and figures(retried) == (1, 130, 390)
    expect listed(maja, "/shipments") == [1] and balance(maja).mailed == 130
  })
}

test "whatever fails, a return is saved whole or not at all, and can be retried" {
  set_time_limit(120s)
  with_four_bundles((People { maja, .. }) => {
    expect mail_bundles(maja, "DARC", [(1, 100), (3, 30)]).status() == 201
    first = simulate(() => with_key(maja).post("/shipments/1/return", ""))
    between = (listed(maja, "/shipments"), listed(maja, "/bundles?status=mailed"))
    expect between is ([], []) or (between is ([1], [3, 1]) and first.end is not :status(200))

    expect with_key(maja).post("/shipments/1/return", "").text_at("status") == "returned"
    expect listed(maja, "/shipments?status=returned") == [1] and balance(maja).mailed == 0
  })
}
