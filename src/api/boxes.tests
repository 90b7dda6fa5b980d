import json
import tasks
import server/scenarios { Reply, TestClient }
import ../ledger { Balance }
import ../records { Difference }
import ./club { People, balance, listed, refusal, with_club, with_key }

with scenarios

test "sacks wait in the order that they came" {
  club.with_people((People { maja, ana }) => {
    expect club.receive(maja, 500) == 1 and club.receive(maja, 900) == 2

    first = ana.get("/boxes?limit=1")
    expect first.json_at("items.0") == ana.get("/boxes/1").body
    expect first.text_at("items.0.changed.name") == "maja"
    expect ana.get("/boxes?from={first.text_at("next")}").int_at("items.0.cards") == 900
    expect ana.get("/boxes?status=claimed").int_at("items.size") == 0
    expect ana.get("/boxes/3").status() == 404
  })
}

test "a page has 1 to 200 boxes, and a `from` that isn't a `next` gives the first" {
  club.with_people((People { maja, .. }) => {
    for _ in 0..3 { _ = club.receive(maja, 100) }
    expect listed(maja, "/boxes?limit=2") == [1, 2]
    expect maja.get("/boxes?limit=2&from=zzz").body == maja.get("/boxes?limit=2").body
    for limit in [0, 201] { expect maja.get("/boxes?limit={limit}").status() == 400 }
  })
}

test "a sack that's sent again with its key is entered once within a day, and anew after that" {
  club.with_people((People { maja, .. }) => {
    expect club.receive(with_key(maja), 100) == 1
    scenarios.wait(23h)
    expect club.receive(with_key(club.log_in("maja")), 100) == 1
    scenarios.wait(2h)
    later = club.log_in("maja")
    expect club.receive(with_key(later), 100) == 2
    expect balance(later).received == 200
  })
}

test "only a manager enters a sack, and it has a believable count" {
  club.with_people((People { maja, ana }) => {
    sack = `{"label":"March","cards":7}`
    expect ana.post("/boxes", sack).status() == 403
    for cards in ["0", "-1", "50001", "1.5"] {
      expect maja.post("/boxes", sack.replace("7", cards)).status() == 400
    }
  })
}

test "held cards are sorted again once the manager has added their destination" {
  with_club((People { maja, ana }) => {
    _ = club.sort(ana, 1, [997, 0, 0, 0, 3])
    club.save_destination(maja, "JARL", ["JA"], 1_000)
    expect maja.post("/boxes/1/requeue", "").text_at("error") == "not_held"
    expect maja.post("/boxes/2/requeue", "").text_at("status") == "waiting"
    expect club.sort(ana, 2, [3, 0, 0]).text_at("moves.0.destination") == "JARL"
  })
}

test "only held cards are written off, and that's final" {
  with_club((People { maja, ana }) => {
    expect maja.post("/boxes/1/write-off", "").text_at("error") == "not_held"
    _ = club.sort(ana, 1, [997, 0, 0, 0, 3])
    expect maja.post("/boxes/2/write-off", "").text_at("status") == "written_off"
    expect maja.post("/boxes/2/requeue", "").text_at("error") == "not_held"
  })
}

fn withdraw_box(member: TestClient, number: Int) -> Reply {
  member.post("/boxes/{number}/withdraw", "")
}

test "a withdrawn sack stays on record, and leaves the queue and the balance" {
  club.with_people((People { maja, ana }) => {
    for _ in 0..2 {
      expect maja.post("/boxes", `{"label":"April sack","cards":300}`).status() == 201
    }

    withdrawn = withdraw_box(maja, 2)
    expect withdrawn.status() == 200 and withdrawn.text_at("status") == "withdrawn"
    expect withdrawn.text_at("label") == "April sack" and withdrawn.int_at("cards") == 300
    expect withdrawn.text_at("changed.name") == "maja"
    expect ana.get("/boxes/2").body == withdrawn.body
    expect listed(ana, "/boxes") == [1] and listed(ana, "/boxes?status=withdrawn") == [2]
    expect balance(ana) == Balance { received: 300, in_boxes: 300 }
    expect club.differences(ana).is_empty()
  })
}

test "only a manager withdraws a sack, and it has to exist" {
  with_club((People { maja, ana }) => {
    expect withdraw_box(ana, 1).status() == 403 and withdraw_box(maja, 9).status() == 404
    expect balance(ana) == Balance { received: 1_000, in_boxes: 1_000 }
  })
}

test "a withdrawn sack isn't withdrawn again, claimed, requeued or written off" {
  with_club((People { maja, ana }) => {
    withdrawn = withdraw_box(maja, 1)
    expect refusal(withdraw_box(maja, 1)) == "409 already_withdrawn"
    expect refusal(club.claim_box(ana, 1, piles: 2)) == "409 not_waiting"
    expect refusal(maja.post("/boxes/1/requeue", "")) == "409 not_held"
    expect refusal(maja.post("/boxes/1/write-off", "")) == "409 not_held"
    expect ana.get("/boxes/1").body == withdrawn.body and balance(ana) == Balance {}
  })
}

test "a mistyped sack that's withdrawn and entered again gets a new number, and counts once" {
  club.with_people((People { maja, ana }) => {
    expect club.receive(maja, 5_000) == 1 and balance(ana).received == 5_000
    expect withdraw_box(maja, 1).status() == 200
    expect club.receive(maja, 500) == 2
    expect listed(ana, "/boxes") == [2] and ana.get("/boxes/1").int_at("cards") == 5_000
    expect balance(ana) == Balance { received: 500, in_boxes: 500 }
  })
}

test "a withdrawal outlasts a kill, as does the sorting of another sack" {
  with_club((People { maja, ana }) => {
    withdrawn = withdraw_box(maja, 1)
    _ = club.sort(ana, club.receive(maja, 300), [298, 0])
    scenarios.kill()
    scenarios.start([])
    expect ana.get("/boxes?status=withdrawn").json_at("items") == "[{withdrawn.body}]"
    expect balance(ana) == Balance { received: 300, missing: 2, in_open_bundles: 298 }
    expect club.differences(ana) is [Difference { of: :box(2), expected: 300, counted: 298, .. }]
    expect ana.get("/differences").int_at("items.0.of.box") == 2
  })
}

test "a withdrawal that's sent again with its key gets the first reply" {
  with_club((People { maja, ana }) => {
    (first, again) = (withdraw_box(with_key(maja), 1), withdraw_box(with_key(maja), 1))
    expect first.status() == 200 and again.status() == 200 and again.body == first.body
    expect listed(ana, "/boxes").is_empty() and listed(ana, "/boxes?status=withdrawn") == [1]
    expect balance(ana) == Balance {}
  })
}

test "a claimed sack is withdrawn only once it's released" {
  with_club((People { maja, ana }) => {
    scheme = club.claim_box(ana, 1, piles: 2)
    expect refusal(withdraw_box(maja, 1)) == "409 not_waiting"
    expect ana.get("/boxes/1/scheme").body == scheme.body

    expect maja.delete("/boxes/1/claim").status() == 204
    expect withdraw_box(maja, 1).status() == 200
    expect refusal(club.report(ana, 1, [700, 300])) == "409 not_claimed"
    expect refusal(maja.delete("/boxes/1/claim")) == "409 not_claimed"
    expect balance(ana) == Balance {}
  })
}

test "a sorted sack isn't withdrawn, even if it was reported as empty" {
  with_club((People { maja, ana }) => {
    expect club.claim_box(ana, 1, piles: 2).status() == 201
    body = json.object().put("counts", [each(0, 1_000), 0]).put("confirm", true)
    expect ana.post("/boxes/1/report", body.finish()).status() == 201
    before = (ana.get("/boxes/1").body, balance(ana))
    expect refusal(withdraw_box(maja, 1)) == "409 not_waiting"
    expect (ana.get("/boxes/1").body, balance(ana)) == before
  })
}

test "a box made from a pile isn't withdrawn, even if it's requeued for all destinations" {
  with_club((People { maja, ana }) => {
    _ = club.sort(ana, 1, [700, 300])
    expect refusal(withdraw_box(maja, 2)) == "409 not_a_sack"
    _ = club.sort(ana, 2, [297, 0, 0, 3])
    expect refusal(withdraw_box(maja, 3)) == "409 not_a_sack"
    expect maja.post("/boxes/3/requeue", "").status() == 200
    expect refusal(withdraw_box(maja, 3)) == "409 not_a_sack"
    expect listed(ana, "/boxes") == [3] and balance(ana).in_boxes == 3
  })
}

test "withdrawn sacks are listed oldest first, each with the time of its withdrawal" {
  with_club((People { maja, ana }) => {
    expect club.receive(maja, 20) == 2 and club.receive(maja, 30) == 3
    for number in [3, 1, 2] {
      scenarios.wait(1h)
      began = Clock.now()
      withdrawn = json.decode<BoxReply>(withdraw_box(maja, number).body)
      expect began.ms() <= withdrawn.changed.at.ms() <= Clock.now().ms()  // as exact as JSON is
    }

    page = "/boxes?status=withdrawn&limit=2"
    expect listed(ana, page) == [1, 2]
    expect listed(ana, "{page}&from={ana.get(page).text_at("next")}") == [3]
  })
}

test "of a withdrawal and a claim at once, only one gets the sack" {
  with_club((People { maja, ana }) => {
    (withdrawn, claimed) = simulate(
      only: [],
      () => tasks.all(() => withdraw_box(maja, 1), () => club.claim_box(ana, 1, piles: 2)),
    )

    status = ana.get("/boxes/1").text_at("status")
    outcome = (withdrawn.status(), claimed.status(), status, balance(ana).received)
    expect outcome is (200, 409, "withdrawn", 0) | (409, 201, "claimed", 1_000)
  })
}

test "of two withdrawals at once, one goes on record" {
  with_club((People { maja, ana }) => {
    replies = simulate(only: [], () => tasks.map_index(2, _ => withdraw_box(maja, 1)))
    [accepted, refused] = replies.sorted_by(reply => reply.status()) else panic("two were sent")
    expect accepted.body == ana.get("/boxes/1").body
    expect refusal(refused) == "409 already_withdrawn" and balance(ana) == Balance {}
  })
}

test "whatever fails, a withdrawal is saved whole or not at all, and can be retried" {
  set_time_limit(120s)
  with_club((People { maja, ana }) => {
    first = simulate(() => withdraw_box(with_key(maja), 1))
    between = (listed(ana, "/boxes"), listed(ana, "/boxes?status=withdrawn"), balance(ana).received)
    expect between is ([], [1], 0)
      or (between is ([1], [], 1_000) and first.end is not :status(200))

    retried = withdraw_box(with_key(maja), 1)
    expect retried.text_at("status") == "withdrawn" and retried.body == ana.get("/boxes/1").body
    if first.end is :status(200) { expect retried.body == first.body }
    expect balance(ana) == Balance {}
  })
}
