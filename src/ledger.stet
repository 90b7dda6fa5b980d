// The account of every card that the club has received.
import json { Json }
import ./bundle { Bundle }
import ./card_box { CardBox }
import ./records { Difference }
import ./shipment { Shipment }
import ./state { State }

// Records a count, unless it was as expected.
pub fn record(edit state: State, take difference: Difference) {
  if difference.counted != difference.expected {
    state.differences.insert(state.differences.size() + 1, difference)
  }
}

// `received + extra - missing` equals the sum of the other five.
pub data Balance {
  received: Int = 0,
  extra: Int = 0,
  missing: Int = 0,
  in_boxes: Int = 0,
  in_open_bundles: Int = 0,
  in_closed_bundles: Int = 0,
  mailed: Int = 0,
  written_off: Int = 0,
}

pub Balance is Json

// It's added up from the rows each time, so that there's no running total that could drift.
pub fn balance(state: State) -> Balance {
  claim result.received == state.boxes.sum(CardBox.cards_received)
  claim result.extra - result.missing == state.differences.sum(Difference.extra_cards)
  claim result.in_boxes + result.written_off == state.boxes.sum(CardBox.cards_inside)
  claim result.in_open_bundles + result.in_closed_bundles + result.mailed
    == state.bundles.sum(Bundle.cards_inside)
  claim if state.mailed_adds_up() { result.mailed == state.shipments.sum(Shipment.cards_mailed) }
  claim if state.is_balanced() {
    result.received + result.extra - result.missing
      == result.in_boxes
        + result.written_off
        + result.in_open_bundles
        + result.in_closed_bundles
        + result.mailed
  }

  var totals = Balance {}
  spec var boxes_left = state.boxes.contents()
  for row in state.boxes.all() {
    invariant boxes_left == _rest.rows_left()
    invariant totals.received + total(boxes_left, CardBox.cards_received)
      == state.boxes.sum(CardBox.cards_received)
    invariant totals.in_boxes + totals.written_off + total(boxes_left, CardBox.cards_inside)
      == state.boxes.sum(CardBox.cards_inside)

    proof take_row(boxes_left, row.key(), CardBox.cards_received)
    proof take_row(boxes_left, row.key(), CardBox.cards_inside)
    spec boxes_left = boxes_left.without(row.key())
    box = row.value()
    totals.received += box.cards_received()
    match box.status {
      :waiting | :claimed | :held => totals.in_boxes += box.cards
      :written_off => totals.written_off += box.cards
      :sorted | :withdrawn => {}
    }
  }

  spec var bundles_left = state.bundles.contents()
  for row in state.bundles.all() {
    invariant bundles_left == _rest.rows_left()
    invariant totals.in_open_bundles
        + totals.in_closed_bundles
        + totals.mailed
        + total(bundles_left, Bundle.cards_inside)
      == state.bundles.sum(Bundle.cards_inside)
    invariant totals.mailed + total(bundles_left, Bundle.cards_mailed)
      == state.bundles.sum(Bundle.cards_mailed)

    proof take_row(bundles_left, row.key(), Bundle.cards_inside)
    proof take_row(bundles_left, row.key(), Bundle.cards_mailed)
    spec bundles_left = bundles_left.without(row.key())
    bundle = row.value()
    match bundle.status() {
      :open => totals.in_open_bundles += bundle.cards
      :closed => totals.in_closed_bundles += bundle.cards
      :mailed => totals.mailed += bundle.cards
    }
  }

  spec var differences_left = state.differences.contents()
  for row in state.differences.all() {
    invariant differences_left == _rest.rows_left()
    invariant totals.extra - totals.missing + total(differences_left, Difference.extra_cards)
      == state.differences.sum(Difference.extra_cards)

    proof take_row(differences_left, row.key(), Difference.extra_cards)
    spec differences_left = differences_left.without(row.key())
    extra = row.value().extra_cards()
    if extra > 0 { totals.extra += extra } else { totals.missing -= extra }
  }

  totals
}

// The sum over the rows that a walk has still to visit.
spec fn total<V>(rows: SpecMap<Int, V>, amount: fn(V) -> Int) -> Int {
  rows.entry_list().sum(row => amount(row.value))
}

proof fn take_row<V>(rows: SpecMap<Int, V>, key: Int, amount: fn(V) -> Int) {
  claim if rows.get(key) is some(row) {
    total(rows.without(key), amount) == total(rows, amount) - amount(row)
  }
}
