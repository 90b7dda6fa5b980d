// The account of every card that the club has received.
import json { Json }
import ./records { Difference }
import ./state { State }

// Records a count, unless it was as expected.
pub fn record(edit state: State, take difference: Difference) {
  if difference.counted != difference.expected {
    state.differences.insert(state.differences.size() + 1, difference)
  }
}

// `received + extra - missing` equals the sum of the other four.
pub data Balance {
  received: Int = 0,
  extra: Int = 0,
  missing: Int = 0,
  in_boxes: Int = 0,
  in_open_bundles: Int = 0,
  in_closed_bundles: Int = 0,
  written_off: Int = 0,
}

pub Balance is Json

// It's added up from the rows each time, so that there's no running total that could drift.
pub fn balance(state: State) -> Balance {
  var totals = Balance {}
  for row in state.boxes.all() {
    box = row.value()
    totals.received += box.cards_received()
    match box.status {
      :waiting | :claimed | :held => totals.in_boxes += box.cards
      :written_off => totals.written_off += box.cards
      :sorted => {}
    }
  }

  for row in state.bundles.all() {
    bundle = row.value()
    match bundle.status() {
      :open => totals.in_open_bundles += bundle.cards
      :closed => totals.in_closed_bundles += bundle.cards
    }
  }

  for row in state.differences.all() {
    extra = row.value().extra_cards()
    if extra > 0 { totals.extra += extra } else { totals.missing -= extra }
  }

  totals
}
