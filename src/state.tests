// These break each rule on purpose. The routes never do, so nothing else would notice if a rule
// were weakened or removed.
import ./bundle { Weights, usual_weights }
import ./call_sign { CallSign }
import ./card_box { CardCount, Status }
import ./records { Counted }
import ./stamp { Stamp }

fn stamp(name: Str) -> Stamp { Stamp { member_id: name, name, at: Moment.epoch() } }

fn State.put_box(edit self, number: BoxNumber, status: Status, by: Str) {
  @boxes.put(number, CardBox { label: "March", cards: 700, status, changed: stamp(by) })
  if status is :claimed {
    @schemes.put(number, Scheme([], Map(), 2))
  } else {
    @schemes.remove(number)
  }
}

fn State.put_bundle(edit self, number: BundleNumber, cards: CardCount) {
  @bundles.put(number, Bundle { destination: "DARC", weights: usual_weights, cards })
}

fn difference(of: Counted, expected: CardCount, counted: CardCount) -> Difference {
  Difference { of, expected, counted, note: "", by: stamp("ana") }
}

// Box 1 is sorted, and Ana has claimed box 2. Bundle 1 is closed, and bundle 2 is open, with room
// for 657 more cards. Maja is a manager.
fn is_allowed(user_id: Str, make_edit: fn(edit State)) -> Bool {
  var before = State {}
  before.put_box(1, :sorted, "ana")
  before.put_box(2, :claimed, "ana")
  before.put_bundle(1, 667)
  before.put_bundle(2, 10)
  before.reports.put(1, [])
  before.differences.put(1, difference(:box(1), 700, 677))

  role = if user_id == "maja" { manager_role } else { 0 }
  var after = copy before, tx = saved_state.fake_tx(user_id, Moment.epoch(), role)
  make_edit(edit after)
  saved_state.run_rules(before, after, edit tx)
  tx.broken_rule is none
}

test "a split balances only with the right difference" {
  bundled: CardCount = each(699, 700, 701)
  counted: CardCount = each(699, 700, 701)
  allowed = is_allowed("ana", state => {
    state.put_box(2, :sorted, "ana")
    state.put_bundle(3, 667)
    state.put_bundle(4, bundled - 667)
    if counted != 700 { state.differences.put(2, difference(:box(2), 700, counted)) }
  })

  expect allowed == (bundled == counted)
}

test "a record is never changed or removed" {
  expect not is_allowed("maja", state => state.differences.put(1, difference(:box(2), 700, 677)))
  expect not is_allowed("maja", state => state.reports.remove(1))
}

test "a sorted box can't be queued again, even with a difference to cover it" {
  expect not is_allowed("maja", state => {
    state.put_box(1, :waiting, "maja")
    state.differences.put(2, difference(:box(1), 0, 700))
  })
}

test "only its holder changes a claimed box, though a manager may free it" {
  expect is_allowed(each("ana", "maja"), state => state.put_box(2, :waiting, "ana"))
  expect not is_allowed("bor", state => state.put_box(2, :waiting, "bor"))
  expect not is_allowed("maja", state => state.put_box(2, :claimed, "maja"))
}

test "only a recount changes a closed bundle" {
  recounted = each(Counted.bundle(1), Counted.bundle(2), Counted.box(1))
  allowed = is_allowed("maja", state => {
    state.put_bundle(1, 670)
    state.differences.put(2, difference(recounted, 667, 670))
  })

  expect allowed == (recounted == :bundle(1))
}

test "a recount changes only the count, and records both the old one and the new" {
  expect not is_allowed("maja", state => {
    state.put_bundle(1, 670)
    state.differences.put(2, difference(:bundle(1), 0, 3))
  })

  expect not is_allowed("maja", state => {
    state.bundles.put(1, Bundle { destination: "DARC", weights: heavier, cards: 670 })
    state.differences.put(2, difference(:bundle(1), 667, 670))
  })
}

const heavier = Weights { ..usual_weights, mailing_grams: 5_000 }

test "only an open bundle is given new weights" {
  number = each(1, 2)
  allowed = is_allowed("maja", state => {
    _ = state.bundles.update(number, bundle => { bundle.weights = heavier })
  })

  expect allowed == (number == 2)
}

test "a bundle keeps its destination, and isn't removed" {
  expect not is_allowed("maja", state => {
    _ = state.bundles.update(each(1, 2), bundle => { bundle.destination = "ARI" })
  })

  expect not is_allowed("maja", state => {
    state.bundles.remove(2)
    state.put_bundle(3, 10)
  })
}

test "a bundle, open or new, takes no card after the one that closes it" {
  (open, new): (CardCount, CardCount) = each((667, 43), (668, 42), (43, 667), (42, 668))
  allowed = is_allowed("ana", state => {
    state.put_box(2, :sorted, "ana")
    state.put_bundle(2, open)
    state.put_bundle(3, new)
  })

  expect allowed == (max(open, new) == 667)
}

test "no card leaves an open bundle for another" {
  expect not is_allowed("maja", state => {
    state.put_bundle(2, 9)
    state.put_bundle(3, 1)
  })
}

test "a box has a scheme while it's claimed" {
  expect is_allowed("bor", state => state.put_box(3, :claimed, "bor"))
  expect not is_allowed("bor", state => {
    state.put_box(3, :claimed, "bor")
    state.schemes.remove(3)
  })
}

test "a claimed box's scheme isn't replaced or removed, even by its holder" {
  user_id = each("ana", "bor", "maja")
  expect not is_allowed(
    user_id,
    state => state.schemes.put(2, Scheme([], Map.of_pairs([("ARI", 1)]), 2)),
  )
  expect not is_allowed(user_id, state => state.schemes.remove(2))
}

test "a box that isn't claimed has no scheme" {
  expect not is_allowed("ana", state => state.schemes.put(each(1, 3), Scheme([], Map(), 2)))
  expect not is_allowed("ana", state => {
    state.put_box(2, :waiting, "ana")
    state.schemes.put(2, Scheme([], Map(), 2))
  })
}

fn State.put_destination(edit self, number: Int, signs: Int) {
  prefixes = List.filled_by(signs, i => CallSign("{number}A{i}"))
  destination = Destination {
    name: "Any",
    prefixes,
    exceptions: prefixes,
    expected_cards: 1,
    weights: usual_weights,
  }

  @destinations.put("D{number}", destination)
}

test "destinations, prefixes and exceptions are limited" {
  expect is_allowed("maja", state => for i in 0..500 { state.put_destination(i, 1) })
  expect not is_allowed("maja", state => for i in 0..501 { state.put_destination(i, 1) })
  expect is_allowed("maja", state => state.put_destination(1, 10_000))
  expect not is_allowed("maja", state => state.put_destination(1, 10_001))
}
