// Plans the sorting of one box so that its cards are picked up as seldom as possible.
//
// Sorting goes in passes. A pass splits each of its boxes on the same table. Some of the piles have
// one destination, and are finished. The others are mixed, and are the next pass's boxes. Each box
// has to leave at least one mixed pile, which takes the cards that nobody expected.
//
// A busier destination should never finish later than a quieter one. So all that's left to choose
// is how many finish in each pass, and dynamic programming finds the best choice. (Huffman's method
// would be quicker, but can't keep that mixed pile in every split.)

pub type TableSize = Int where 2 <= it <= 1_000

// A first pass. The first `finished` destinations each have the pile at their own position, and
// the other piles are mixed.
pub data Plan {
  pile_count: Size,
  finished: Size,
  places: List<Size>,  // each destination's pile
}

// `volumes` has each destination's expected cards, busiest first.
pub fn plan(volumes: [Int], table_size: TableSize) -> Plan {
  require volumes.all(volume => volume >= 0)
  claim result.finished < result.pile_count <= table_size
  claim result.finished <= result.places.size and result.places.size == volumes.size
  claim every at, pile in result.places {
    if at < result.finished { pile == at } else { result.finished <= pile < result.pile_count }
  }

  costs = Costs(volumes, table_size)
  finished = costs.best_pass(0, 1).finished
  pile_count = min(volumes.size + 1, table_size)
  mixed_places = costs.play_later_passes(finished, pile_count)
  Plan { pile_count, finished, places: List.filled_by(finished, at => at) + mixed_places }
}

// What is picked up: the expected cards, and one for each idle destination, whose volume is 0. The
// idle ones only break ties, but they have to count, or it would cost nothing to put them off
// forever.
data Handling { cards: Int = 0, idle: Int = 0 }

// It's compared field by field, so `cards` has to come first for `idle` only to break ties.
Handling is Ordered
expect Handling { cards: 1, idle: 500 } < Handling { cards: 2, idle: 0 }

fn Handling.of(volumes: [Int]) -> Handling {
  Handling { cards: volumes.sum(), idle: volumes.count(volume => volume == 0) }
}

fn Handling.plus(self, other: Handling) -> Handling {
  Handling { cards: @cards + other.cards, idle: @idle + other.idle }
}

// `total` is the handling in this pass and all later ones.
data Pass { finished: Size, total: Handling }

// Both tables go by `done`, the number of destinations that earlier passes have finished.
type Costs {
  table_size: TableSize,
  destination_count: Size,
  one_pass: List<Handling>,  // of picking up the other destinations' cards once

  // The best pass's total, by the number of boxes too. It's only read if one pass isn't enough.
  best_totals: List<List<Handling>>,
}

fn Costs.new(volumes: [Int], table_size: TableSize) -> Costs {
  claim result.table_size == table_size and result.destination_count == volumes.size

  count = volumes.size
  var costs = Costs {
    table_size,
    destination_count: count,
    one_pass: List.filled_by(count + 1, done => Handling.of(volumes[done..])),
    best_totals: List.filled_by(count, done => List.filled(count - done, Handling {})),
  }

  for done in reverse 0..count {
    for boxes in reverse 1..count - done {
      costs.best_totals[done][boxes] = costs.best_pass(done, boxes).total
    }
  }

  costs
}

fn Costs.destinations_left(self, done: Int) -> Int { @destination_count - done }

// The most destinations that one pass over these boxes can finish.
fn Costs.room(self, boxes: Int) -> Int { boxes * (@table_size - 1) }

fn Costs.least_total(self, done: Int, boxes: Int) -> Handling {
  if @destinations_left(done) <= @room(boxes) { @one_pass[done] } else { @best_totals[done][boxes] }
}

// Of passes that are equally good, returns the one that finishes the most.
fn Costs.best_pass(self, done: Size, boxes: Size) -> Pass {
  claim result.finished <= @room(boxes) and result.finished <= @destinations_left(done)

  (left, room) = (@destinations_left(done), @room(boxes))
  if left <= room { return Pass { finished: left, total: @one_pass[done] } }

  var best = 0, least = Handling { cards: Int.max_value() }
  for finished in 0..=room {
    mixed = boxes * @table_size - finished
    later = @least_total(done + finished, mixed)
    if later <= least { (best, least) = (finished, later) }
  }

  Pass { finished: best, total: @one_pass[done].plus(least) }
}

// Plays out the passes after the first. For each destination that finishes in those, returns the
// first pass's pile that it comes from.
fn Costs.play_later_passes(self, finished: Size, pile_count: Size) -> List<Size> {
  require @destinations_left(finished) >= 0
  claim result.size == @destinations_left(finished)
  claim every pile in result { finished <= pile < pile_count }

  var places = List<Size>()
  var boxes: List<Size> = List.filled_by(pile_count - finished, at => finished + at)
  while places.size < @destinations_left(finished) {
    pass = @best_pass(finished + places.size, boxes.size)

    // The piles are dealt to the boxes in turn, mixed ones first, so that each box gets one.
    var piles = List.filled_by(boxes.size * @table_size, at => boxes[at % boxes.size])
    places.append(piles.split_off(piles.size - pass.finished))
    boxes = piles
  }

  places
}
