// These break each rule on purpose. The routes never do, so nothing else would notice if a rule
// were weakened or removed.
import ./bundle { Weights, usual_weights }
import ./call_sign { CallSign }
import ./card_box { CardCount, Status }
import ./records { Counted }
import ./stamp { Stamp }

fn stamp(name: Str) -> Stamp { Stamp { member_id: name, name, at: Moment.epoch() } }

fn State.put_box(edit self, number: BoxNumber, status: Status, by: Str) {
  @boxes.put(number, CardBox { label: "March", cards: 700, status, changed: stamp(by) })
  if status is :claimed {
    @schemes.put(number, Scheme([], Map(), 2))
  } else {
    @schemes.remove(number)
  }

  if status is :sorted { @reports.put(number, []) }
}

fn State.edit_box(edit self, number: BoxNumber, make_edit: fn(edit CardBox)) {
  _ = @boxes.update(number, make_edit)
}

fn State.release(edit self, number: BoxNumber, by: Str) {
  @put_box(number, :waiting, by)
  @edit_box(number, box => { box.scheme_number = 2 })
}

fn State.withdraw(edit self, number: BoxNumber, by: Str) {
  @edit_box(number, box => {
    box = CardBox { ..box, status: :withdrawn, changed: stamp(by) }
  })

  @schemes.remove(number)
}

fn State.put_bundle(edit self, number: BundleNumber, cards: CardCount) {
  @bundles.put(number, Bundle {
    destination: "D0",
    weights: usual_weights,
    cards,
    started: Moment.epoch(),
  })
}

fn State.mail(edit self, number: BundleNumber, in_shipment: ShipmentNumber) {
  bundle = @bundles.get(number) else panic("it has to be put first")
  @bundles.put(number, Bundle { ..bundle, shipment: in_shipment })
  @shipments.put(in_shipment, Shipment {
    destination: "D0",
    bundles: [Line.of(number, bundle)],
    note: "",
    by: stamp("maja"),
  })
}

fn State.edit_shipment(edit self, number: ShipmentNumber, make_edit: fn(edit Shipment)) {
  _ = @shipments.update(number, make_edit)
}

fn State.edit_bundle(edit self, number: BundleNumber, make_edit: fn(edit Bundle)) {
  _ = @bundles.update(number, make_edit)
}

fn State.return_first(edit self) {
  @edit_bundle(9, bundle => { bundle.shipment = none })
  @edit_shipment(1, shipment => { shipment.returned_by = stamp("maja") })
}

fn difference(of: Counted, expected: CardCount, counted: CardCount) -> Difference {
  Difference { of, expected, counted, note: "", by: stamp("ana") }
}

// Box 1 is sorted, Ana has claimed box 2, box 3 is waiting and box 4 is held. Box 8 is a waiting
// pile of box 1, and box 9 is withdrawn. Bundle 1 is closed, and bundle 2 is open, with room for
// 657 more cards. Bundle 9 is mailed in shipment 1, and was open. Maja is a manager.
fn broken_rule(user_id: Str, make_edit: fn(edit State)) -> Text? {
  var before = State {}
  before.put_destination(0, 0)
  for at, status in [Status.sorted, :claimed, :waiting, :held] {
    before.put_box(at + 1, status, "ana")
    _ = before.boxes.update(at + 1, box => if at >= 2 { box.destinations = ["DARC"] })
  }

  before.put_box(8, :waiting, "ana")
  before.edit_box(8, box => { box.from_box = 1 })
  before.put_box(9, :withdrawn, "maja")
  before.put_bundle(1, 667)
  before.put_bundle(2, 10)
  before.put_bundle(9, 20)
  before.mail(9, in_shipment: 1)
  before.differences.put(1, difference(:box(1), 700, 677))

  role = if user_id == "maja" { manager_role } else { 0 }
  var after = copy before, tx = saved_state.fake_tx(user_id, Moment.epoch(), role)
  make_edit(edit after)
  saved_state.run_rules(before, after, edit tx)
  tx.broken_rule.map(broken => "{broken.text()}")
}

fn is_allowed(user_id: Str, make_edit: fn(edit State)) -> Bool {
  broken_rule(user_id, make_edit) is none
}

// It's given some words from the rule's name, so that another rule can't stand in for a lost one.
fn breaks(rule: Str, user_id: Str, make_edit: fn(edit State)) -> Bool {
  broken_rule(user_id, make_edit) is some(name) and name.contains(rule)
}

test "a split balances only with the right difference" {
  bundled: CardCount = each(699, 700, 701)
  counted: CardCount = each(699, 700, 701)
  allowed = is_allowed("ana", state => {
    state.put_box(2, :sorted, "ana")
    state.put_bundle(3, 667)
    state.put_bundle(4, bundled - 667)
    if counted != 700 { state.differences.put(2, difference(:box(2), 700, counted)) }
  })

  expect allowed == (bundled == counted)
}

test "a record is never changed or removed" {
  expect breaks(
    "a record",
    "maja",
    state => state.differences.put(1, difference(:box(2), 700, 677)),
  )
  expect breaks("a record", "maja", state => state.reports.remove(1))
}

test "a sorted box can't be queued again, even with a difference to cover it" {
  expect breaks("stays so", "maja", state => {
    state.put_box(1, :waiting, "maja")
    state.differences.put(2, difference(:box(1), 0, 700))
  })
}

test "only its holder changes a claimed box, though a manager may free it" {
  expect is_allowed(each("ana", "maja"), state => state.release(2, "ana"))
  expect breaks("only its holder", "bor", state => state.release(2, "bor"))
  expect breaks("only its holder", "maja", state => state.put_box(2, :claimed, "maja"))
}

test "nobody claims a box in another's name" {
  expect breaks("another's name", each("bor", "maja"), state => state.put_box(5, :claimed, "ana"))
}

test "a box keeps its count and its destinations, unless it's held and is opened up to all" {
  expect is_allowed("maja", state => {
    _ = state.boxes.update(4, box => { box.destinations = none })
  })

  (number, destinations): (Int, List<Text>?) =
    each((3, none), (3, some(["ARI"])), (4, some(["ARI"])))
  expect breaks("keeps its count", "maja", state => {
    _ = state.boxes.update(number, box => { box.destinations = destinations })
  })

  expect breaks("keeps its count", "maja", state => {
    _ = state.boxes.update(number, box => { box.cards += 1 })
  })

  expect breaks("keeps its count", "maja", state => state.boxes.remove(number))
}

test "a withdrawn sack is never changed or removed, and its number isn't used again" {
  expect breaks("stays so", "maja", state => match each(0..4) {
    0 => state.boxes.remove(9)
    1 => state.put_box(9, :waiting, "maja")
    2 => state.edit_box(9, box => { box.label = "April" })
    else => state.edit_box(9, box => { box.changed.at += 1s })
  })
}

test "only a waiting sack is withdrawn, even with a difference to cover it" {
  rule = "only a waiting sack"
  expect is_allowed("maja", state => state.withdraw(3, "maja"))
  expect breaks(rule, "ana", state => state.withdraw(2, "ana"))
  expect breaks(rule, "maja", state => state.withdraw(4, "maja"))
  expect breaks(rule, "maja", state => state.put_box(5, :withdrawn, "maja"))
  expect breaks(rule, "maja", state => {
    state.withdraw(8, "maja")
    state.differences.put(2, difference(:box(8), 700, 0))
  })
}

test "a withdrawal keeps the sack's label, and says who did it and when" {
  expect breaks("who did it and when", "maja", state => {
    state.withdraw(3, "maja")
    state.edit_box(3, box => match each(0..3) {
      0 => box.label = "April"
      1 => box.changed = stamp("ana")
      else => box.changed.at += 1s
    })
  })
}

test "a box is sorted only if it was claimed, and then has a report" {
  expect breaks("by a report", "ana", state => state.reports.put(each(2, 3, 5), []))

  (number, has_report) = each((2, false), (3, true))
  expect breaks("by a report", "ana", state => {
    _ = state.boxes.update(number, box => { box.status = :sorted })
    state.schemes.remove(number)
    state.differences.put(2, difference(:box(number), 700, 0))
    if has_report { state.reports.put(number, []) }
  })
}

test "only a recount changes a closed bundle" {
  recounted = each(Counted.bundle(1), Counted.bundle(2), Counted.box(1))
  allowed = is_allowed("maja", state => {
    state.put_bundle(1, 670)
    state.differences.put(2, difference(recounted, 667, 670))
  })

  expect allowed == (recounted == :bundle(1))
}

test "a recount records both counts, and changes no weights that the new one reaches" {
  expect breaks("only fills", "maja", state => {
    state.put_bundle(1, 670)
    state.differences.put(2, difference(:bundle(1), 0, 3))
  })

  expect breaks("only fills", "maja", state => {
    state.raise_mailing_weight()
    state.put_bundle(1, 670)
    _ = state.bundles.update(1, bundle => { bundle.weights = heavier })
    state.differences.put(2, difference(:bundle(1), 667, 670))
  })
}

const heavier = Weights { ..usual_weights, mailing_grams: 5_000 }

fn State.raise_mailing_weight(edit self) {
  _ = @destinations.update("D0", destination => { destination.weights = heavier })
}

test "only an open bundle is given new weights" {
  number = each(1, 2)
  allowed = is_allowed("maja", state => {
    state.raise_mailing_weight()
    _ = state.bundles.update(number, bundle => { bundle.weights = heavier })
  })

  expect allowed == (number == 2)
}

test "a bundle that's made, reopened or reweighed gets its destination's weights" {
  expect breaks("its destination's weights", "maja", state => {
    state.raise_mailing_weight()
    state.put_bundle(3, 0)
  })

  expect breaks("its destination's weights", "maja", state => {
    state.raise_mailing_weight()
    state.put_bundle(1, 660)
    state.differences.put(2, difference(:bundle(1), 667, 660))
  })

  expect breaks("its destination's weights", "maja", state => {
    _ = state.bundles.update(2, bundle => { bundle.weights = heavier })
  })
}

test "a bundle keeps its destination, and isn't removed" {
  expect breaks("its destination for good", "maja", state => {
    _ = state.bundles.update(each(1, 2), bundle => { bundle.destination = "ARI" })
  })

  expect breaks("its destination for good", "maja", state => {
    state.bundles.remove(2)
    state.put_bundle(3, 10)
  })
}

test "a bundle is started when it's made, and that never changes" {
  number = each(1, 2, 3)
  started: Moment? = each(none, some(Moment.epoch() + 1s))
  expect breaks("started once", "maja", state => {
    if number == 3 { state.put_bundle(3, 0) }
    _ = state.bundles.update(number, bundle => { bundle.started = started })
  })
}

test "a bundle, open or new, takes no card after the one that closes it" {
  (open, new): (CardCount, CardCount) = each((667, 43), (668, 42), (43, 667), (42, 668))
  allowed = is_allowed("ana", state => {
    state.put_box(2, :sorted, "ana")
    state.put_bundle(2, open)
    state.put_bundle(3, new)
  })

  expect allowed == (max(open, new) == 667)
}

test "no card leaves an open bundle for another" {
  expect breaks("only fills", "maja", state => {
    state.put_bundle(2, 9)
    state.put_bundle(3, 1)
  })
}

test "a bundle, open or closed, may be mailed, and a shipment returned" {
  expect is_allowed("maja", state => state.mail(each(1, 2), in_shipment: 2))
  expect is_allowed("maja", state => state.return_first())
}

test "a mailed bundle isn't filled, recounted or reweighed" {
  expect breaks("only fills", "maja", state => {
    state.edit_bundle(9, bundle => { bundle.cards = 21 })
    state.differences.put(2, difference(each(Counted.bundle(9), Counted.box(1)), 20, 21))
  })

  expect breaks("only fills", "maja", state => {
    state.raise_mailing_weight()
    state.edit_bundle(9, bundle => { bundle.weights = heavier })
  })
}

test "a bundle doesn't leave a shipment that's still out" {
  expect breaks("until it's returned", "maja", state => state.edit_bundle(9, bundle => {
    bundle.shipment = none
  }))

  expect breaks("only fills", "maja", state => state.mail(9, in_shipment: 2))
}

test "a returned bundle keeps its count, and gets its destination's weights if it's open" {
  expect breaks("only fills", "maja", state => {
    state.return_first()
    state.put_bundle(9, 21)
    state.differences.put(2, difference(:bundle(9), 20, 21))
  })

  expect breaks("its destination's weights", "maja", state => {
    state.raise_mailing_weight()
    state.return_first()
  })
}

test "a shipment is never removed, and its figures stay" {
  expect breaks("kept for good", "maja", state => state.shipments.remove(1))
  expect breaks("kept for good", "maja", state => {
    if each(false, true) { state.return_first() }
    state.edit_shipment(1, shipment => { shipment.bundles[0].grams += 1 })
  })
}

test "a bundle is mailed exactly while a shipment to its destination has it, with its count" {
  rule = "mailed exactly while"
  expect breaks(rule, "maja", state => state.edit_bundle(2, bundle => {
    bundle.shipment = each(1, 2)
  }))

  expect breaks(rule, "maja", state => state.edit_shipment(1, shipment => {
    shipment.returned_by = stamp("maja")
  }))

  expect breaks(rule, "maja", state => {
    state.mail(2, in_shipment: 2)
    state.edit_shipment(2, shipment => match each(0..4) {
      0 => shipment.destination = "ARI"
      1 => shipment.bundles[0].cards = 9
      2 => shipment.bundles.push(Line { number: 9, cards: 20, grams: 60 })
      else => shipment.returned_by = stamp("maja")
    })
  })
}

test "a shipment doesn't count a bundle twice" {
  expect breaks("the mailed cards", "maja", state => {
    state.mail(2, in_shipment: 2)
    state.edit_shipment(2, shipment => shipment.bundles.push(shipment.bundles[0]))
  })
}

test "a box has a scheme while it's claimed" {
  expect is_allowed("bor", state => state.put_box(5, :claimed, "bor"))
  expect breaks("exactly while", "bor", state => {
    state.put_box(5, :claimed, "bor")
    state.schemes.remove(5)
  })
}

test "a claimed box's scheme isn't replaced or removed, even by its holder" {
  user_id = each("ana", "bor", "maja")
  expect breaks(
    "never replaced",
    user_id,
    state => state.schemes.put(2, Scheme([], Map.of_pairs([("ARI", 1)]), 2)),
  )
  expect breaks("exactly while", user_id, state => state.schemes.remove(2))
}

test "a box's scheme number starts at 1, and goes up by one just when a claim is released" {
  rule = "one for each claim"
  expect breaks(rule, "ana", state => {
    state.release(2, "ana")
    state.edit_box(2, box => { box.scheme_number = each(1, 3) })
  })

  expect breaks(rule, "ana", state => {
    number = each(2, 3, 5)
    if number == 5 { state.put_box(5, :waiting, "ana") }
    state.edit_box(number, box => { box.scheme_number = 2 })
  })
}

test "a box that isn't claimed has no scheme" {
  expect breaks(
    "exactly while",
    "ana",
    state => state.schemes.put(each(1, 3, 5), Scheme([], Map(), 2)),
  )
  expect breaks("exactly while", "ana", state => {
    state.put_box(2, :waiting, "ana")
    state.schemes.put(2, Scheme([], Map(), 2))
  })
}

fn State.put_destination(edit self, number: Int, signs: Int) {
  prefixes = List.filled_by(signs, i => CallSign("{number}A{i}"))
  destination = Destination {
    name: "Any",
    prefixes,
    exceptions: prefixes,
    expected_cards: 1,
    weights: usual_weights,
  }

  @destinations.put("D{number}", destination)
}

test "a destination is never removed" {
  expect breaks("never removed", "maja", state => state.destinations.remove("D0"))
}

test "destinations, prefixes and exceptions are limited" {
  expect is_allowed("maja", state => for i in 0..500 { state.put_destination(i, 1) })
  expect breaks(
    "500 destinations",
    "maja",
    state => for i in 0..501 { state.put_destination(i, 1) },
  )
  expect is_allowed("maja", state => state.put_destination(1, 10_000))
  expect breaks("20,000 prefixes", "maja", state => state.put_destination(1, 10_001))
}
