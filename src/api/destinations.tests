import tasks
import server/scenarios { anonymous }
import ./club { People, log_in, with_server }

with scenarios

const germany = `{"name":"Germany","prefixes":["dl","DK","DL"],"expected_cards":900}`

test "the manager saves a destination, with each prefix once and in capitals" {
  with_server(() => {
    maja = log_in("maja")
    expect anonymous().put("/destinations/DARC", germany).status() == 401
    saved = maja.put("/destinations/DARC", germany)
    expect saved.status() == 201 and saved.json_at("prefixes") == `["DK","DL"]`
    expect maja.put("/destinations/DARC", germany).status() == 200
  })
}

test "a prefix or an exception leads to one destination" {
  with_server(() => {
    maja = log_in("maja")
    expect maja.put("/destinations/DARC", germany).status() == 201
    expect maja.put("/destinations/OTHER", germany).text_at("error") == "taken"
    overlap = maja.put("/destinations/OTHER", germany.replace("dl", "OE"))
    expect overlap.status() == 409 and overlap.text_at("field") == "prefixes[1]"

    special = `{"name":"Special","prefixes":[],"exceptions":["DL"],"expected_cards":1}`
    expect maja.put("/destinations/ONE", special).status() == 201
    expect maja.put("/destinations/TWO", special).text_at("error") == "taken"
  })
}

test "a bad field is refused by name" {
  with_server(() => {
    maja = log_in("maja")
    bad_code = maja.put("/destinations/darc", germany)
    expect club.refusal(bad_code) == "400 bad_request" and bad_code.text_at("field") == "code"
    expect bad_code.text_at("message") == "code: must be 1 to 32 capital letters, digits or hyphens"
    for (good, bad, field) in [
      ("dl", "d l", "prefixes[0]"),
      ("900", "-1", "expected_cards"),
      ("Germany", " ", "name"),
    ] {
      reply = maja.put("/destinations/DARC", germany.replace(good, bad))
      expect reply.status() == 400 and reply.text_at("field") == field
    }
  })
}

test "destinations are listed in pages, and one that's read can be saved again" {
  with_server(() => {
    maja = log_in("maja")
    expect maja.put("/destinations/DARC", germany).status() == 201
    expect maja.put("/destinations/ARI", `{"name":"Italy","prefixes":["I"],"expected_cards":5}`)
        .status()
      == 201

    first = maja.get("/destinations?limit=1")
    expect first.json_at("items") == `[{"code":"ARI","name":"Italy","expected_cards":5}]`
    second = maja.get("/destinations?from={first.text_at("next")}")
    expect second.text_at("items.0.code") == "DARC" and second.json_at("next") == "null"

    shown = maja.get("/destinations/DARC")
    expect maja.put("/destinations/DARC", shown.body).body == shown.body
    expect maja.get("/destinations/NONE").status() == 404
  })
}

test "a lookup says where a call sign goes, and why" {
  with_server(() => {
    maja = log_in("maja")
    italy = `{"name":"Italy","prefixes":["I"],"exceptions":["DL0IT"],"expected_cards":5}`
    expect maja.put("/destinations/DARC", germany).status() == 201
    expect maja.put("/destinations/ARI", italy).status() == 201
    expect maja.get("/lookup?call=dl/s51ab").body
      == `{"destination":"DARC","by":"prefix","matched":"DL"}`
    expect maja.get("/lookup?call=dl0it").body
      == `{"destination":"ARI","by":"exception","matched":"DL0IT"}`
    expect maja.get("/lookup?call=F5AB").status() == 404
    expect maja.get("/lookup?call=F5-AB").status() == 400
  })
}

test "an exception moves once its old destination gives it up, and a claimed box doesn't follow" {
  with_server(() => {
    maja = log_in("maja")
    darc = `{"name":"Germany","prefixes":["DL"],"exceptions":["S51AB"],"expected_cards":900}`
    zrs = `{"name":"Slovenia","prefixes":["S5"],"exceptions":["S51AB"],"expected_cards":300}`
    expect maja.put("/destinations/DARC", darc).status() == 201
    club.save_destination(maja, "ZRS", ["S5"], 300)
    expect maja.get("/lookup?call=S51AB").text_at("destination") == "DARC"
    expect maja.get("/lookup?call=S51AB/P").text_at("destination") == "ZRS"
    expect club.claim_box(maja, club.receive(maja, 100), piles: 3).status() == 201

    refused = maja.put("/destinations/ZRS", zrs)
    expect club.refusal(refused) == "409 taken" and refused.text_at("field") == "exceptions[0]"
    expect maja.put("/destinations/DARC", darc.replace(`["S51AB"]`, "[]")).status() == 200
    expect maja.put("/destinations/ZRS", zrs).status() == 200
    expect maja.get("/lookup?call=S51AB").text_at("destination") == "ZRS"
    expect maja.get("/boxes/1/lookup?call=S51AB").int_at("pile") == 1
  })
}

test "a new volume leaves a destination's exceptions and weights, until they're given too" {
  club.with_two_bundles((People { maja, .. }) => {
    expect maja.get("/destinations/ZRS").body
      == `{"name":"Slovenia","prefixes":["S5"],"exceptions":[],"expected_cards":300,"mailing_grams":2000,"card_milligrams":3000}`

    busier = `{"name":"Germany","prefixes":["DL"],"expected_cards":950}`
    kept = maja.put("/destinations/DARC", busier)
    expect kept.status() == 200
    expect kept.body
      == `{"name":"Germany","prefixes":["DL"],"exceptions":["S51AB"],"expected_cards":950,"mailing_grams":5000,"card_milligrams":4000}`
    expect maja.get("/lookup?call=S51AB").text_at("destination") == "DARC"
    open = maja.get("/bundles/1")
    expect open.text_at("status") == "open"
    expect open.int_at("cards") == 700 and open.int_at("grams") == 2_800

    heavier = busier.replace("950", `950,"exceptions":[],"card_milligrams":8000`)
    replaced = maja.put("/destinations/DARC", heavier)
    expect replaced.status() == 200
    expect replaced.json_at("exceptions") == "[]" and replaced.int_at("mailing_grams") == 5_000
    expect maja.get("/lookup?call=S51AB").text_at("destination") == "ZRS"
    closed = maja.get("/bundles/1")
    expect closed.text_at("status") == "closed" and closed.int_at("grams") == 5_600
  })
}

const required_fields: List<Text> = ["name", "prefixes", "expected_cards"]

// It takes the fields from the reply, so one that's added later has to be given a value here.
test "whichever fields are left out, a save changes just those that it's given" {
  club.with_two_bundles((People { maja, .. }) => {
    before = maja.get("/destinations/DARC").body
    changes = json.decode<json.Tree>(
      `{"name":"Bonn","prefixes":["DK"],"exceptions":["S52CD"],"expected_cards":7,"mailing_grams":9000,"card_milligrams":2000}`
    )
    fields = json.decode<Map<Text, json.Tree>>(before).keys()
    for subset in 0..(1 << fields.size) {
      var body = json.decode<json.Tree>(`{}`), wanted = json.decode<json.Tree>(before)
      for at, field in fields {
        if ((subset >> at) & 1) == 0 { continue }
        value = changes.get(field) else panic("each field needs a new value")
        _ = body.put(field, value)
        _ = wanted.put(field, value)
      }

      reply = maja.put("/destinations/DARC", body.json())
      shown = maja.get("/destinations/DARC").body
      if required_fields.all(field => body.get(field) is not none) {
        expect reply.body == wanted.json() and shown == wanted.json()
        expect maja.put("/destinations/DARC", before).body == before
      } else {
        expect reply.status() == 400 and shown == before
      }
    }
  })
}

test "null doesn't stand for a field that's left out" {
  club.with_two_bundles((People { maja, .. }) => {
    before = maja.get("/destinations/DARC").body
    for field in json.decode<Map<Text, json.Tree>>(before).keys() {
      var body = json.decode<json.Tree>(before)
      _ = body.put(field, :null)
      reply = maja.put("/destinations/DARC", body.json())
      expect reply.status() == 400 and reply.text_at("field") == field
    }

    expect maja.get("/destinations/DARC").body == before
  })
}

test "two saves at once each keep the field that the other gave" {
  club.with_two_bundles((People { maja, .. }) => {
    bodies = [
      germany.replace("900", `900,"mailing_grams":6000`),
      germany.replace("900", `900,"exceptions":["S52CD"]`),
    ]
    replies =
      simulate(only: [], () => tasks.map_index(2, i => maja.put("/destinations/DARC", bodies[i])))
    expect replies.all(reply => reply.status() == 200)
    shown = maja.get("/destinations/DARC")
    expect shown.int_at("mailing_grams") == 6_000 and shown.json_at("exceptions") == `["S52CD"]`
  })
}
