// Sorts a whole sack at a club's sizes, as volunteers do: by the labels alone.
import ./bundle { usual_weights }
import ./call_sign { CallSign }
import ./destination { Destination }
import ./labels
import ./planner { TableSize }

// Some cards with the same call sign.
data Batch { call: CallSign, cards: Int }

// Destination 12 has the prefix P12, which overlaps with P1 and with P120. It also has an exception
// that starts with another's prefix, and one of its cards is for that.
fn add_destination(edit state: State, number: Int, volume: Int) -> List<Batch> {
  exception = CallSign("P{number / 2}X{number}")
  state.destinations.put("D{number}", Destination {
    name: "Bureau",
    prefixes: [CallSign("P{number}")],
    exceptions: [exception],
    expected_cards: volume,
    weights: usual_weights,
  })

  [Batch { call: exception, cards: 1 }, Batch { call: CallSign("P{number}AB"), cards: volume - 1 }]
}

// Returns the cards that were picked up, and leaves the mixed piles in `in_box`.
fn sort_box(
  edit state: State,
  edit in_box: Map<BoxNumber, List<Batch>>,
  number: BoxNumber,
  table_size: TableSize,
) -> Int {
  queue.claim_box(edit state, number, table_size, ana())
  pile_labels = labels.for_scheme(queue.scheme_of(state, number))
  var piles = List.filled(pile_labels.size, List<Batch>())
  for batch in in_box[number] {
    [pile] = labels.piles_by_reading(pile_labels, batch.call) else panic("a card has one pile")
    piles[pile].push(batch)
  }

  counts = piles.map(pile => CardCount(pile.sum(batch => batch.cards)))
  report(edit state, number, 1, counts, is_confirmed: false, "", ana())
  for move in state.reports.get(number) else panic("it was just saved") {
    if move is :box(to) { in_box[to.number] = piles[to.pile - 1] }
  }

  counts.sum(count => Int(count))
}

fn ana() -> Stamp { Stamp { member_id: "ana", name: "ana", at: Moment.epoch() } }

test "a sack that's as expected reaches the right bundles with the least handling" {
  (count, table_size): (Int, TableSize) = each((80, 24), (140, 12), (200, 6))
  volumes = List.filled_by(count, number => 2 + 3_000 / (1 + number * 37 % count))

  var state = State {}, sack = List<Batch>()
  for number, volume in volumes { sack.append(add_destination(edit state, number, volume)) }
  var in_box = Map<BoxNumber, List<Batch>>(), handling = 0
  in_box[queue.receive(edit state, "March", volumes.sum(), ana())] = sack
  while state.boxes.all_with_key(it => it.status, "waiting").keys().first() is some(number) {
    handling += sort_box(edit state, edit in_box, number, table_size)
  }

  expect handling == planner.least_working_back(volumes, table_size)
  expect state.differences.size() == 0
  for number, volume in volumes {
    own = state.bundles.all().values().filter(bundle => bundle.destination == "D{number}")
    expect own.map(bundle => Int(bundle.cards)) == List.filled(volume / 667, 667) + [volume % 667]
  }
}
