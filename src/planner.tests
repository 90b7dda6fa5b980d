import random

// Sorts a box to the end, with a new plan for each mixed pile, and counts the cards picked up.
fn handling_by_plan(volumes: [Int], table_size: TableSize) -> Int {
  if volumes.is_empty() { return 0 }
  first = plan(volumes, table_size)
  var piles = List.filled(first.pile_count, List<Int>())
  for at, volume in volumes { piles[first.places[at]].push(volume) }
  expect piles[first.finished..].all(pile => pile.size < volumes.size)
  volumes.sum() + piles[first.finished..].sum(pile => handling_by_plan(pile, table_size))
}

// Tries every way of laying the destinations on the table. The last pile also takes unexpected
// cards, so it always has to be sorted again.
pub fn least_possible(volumes: [Int], table_size: Int, edit known: Map<List<Int>, Int>) -> Int {
  if volumes.is_empty() { return 0 }
  if known.get(volumes) is some(least) { return least }
  var best = Int.max_value()
  for layout in 0..table_size.pow(volumes.size) {
    var piles = List.filled(table_size, List<Int>())
    for at, volume in volumes { piles[layout / table_size.pow(at) % table_size].push(volume) }
    unfinished = piles[..table_size - 1].filter(pile => pile.size > 1) + [piles[table_size - 1]]
    if unfinished.any(pile => pile.size == volumes.size) { continue }
    var handling = volumes.sum()
    for pile in unfinished { handling += least_possible(pile, table_size, edit known) }
    best = min(best, handling)
  }

  known[copy volumes] = best
  best
}

// The same answer for a club's sizes. The planner works forward from the sack, so this works back
// from the last pass, and asks how few boxes could have made each pass's piles.
pub fn least_working_back(volumes: [Int], table_size: Int) -> Int {
  var known = Map<(Int, Int), Int>()
  handling_before(volumes.sorted(), table_size, 0, 0, edit known)
}

// The least handling in the earlier passes, if the later ones start with `boxes` boxes, and finish
// the `placed` quietest destinations.
fn handling_before(
  quietest_first: [Int],
  table_size: Int,
  placed: Int,
  boxes: Int,
  edit known: Map<(Int, Int), Int>,
) -> Int {
  if placed == quietest_first.size and boxes <= 1 { return 0 }
  if known.get((placed, boxes)) is some(least) { return least }

  var best = Int.max_value(), cards = quietest_first[..placed].sum()
  for finished in 0..=quietest_first.size - placed {
    if finished > 0 { cards += quietest_first[placed + finished - 1] }
    if finished == 0 and boxes <= 1 { continue }  // That pass would do nothing.
    needed = max((finished + boxes).ceil_div(table_size), finished.ceil_div(table_size - 1))
    earlier = handling_before(quietest_first, table_size, placed + finished, needed, edit known)
    best = min(best, cards + earlier)
  }

  known[(placed, boxes)] = best
  best
}

type Volume = Int where 1 <= it <= 1_000_000_000
type FewVolumes = List<Volume> where it.size <= 6
type SmallTable = Int where 2 <= it <= 4

fn busiest_first(volumes: [Volume]) -> List<Int> {
  volumes.map(volume => Int(volume)).sorted().reversed()
}

test "no way of sorting handles fewer cards" (few: FewVolumes, table_size: SmallTable) {
  volumes = busiest_first(few)
  var known = Map<List<Int>, Int>()
  least = least_possible(volumes, table_size, edit known)
  expect handling_by_plan(volumes, table_size) == least
  expect least_working_back(volumes, table_size) == least
}

test "nor does any for eight destinations, however their volumes fall" {
  volumes = each(
    [5, 5, 5, 5, 5, 5, 5, 5],
    [840, 420, 280, 210, 168, 140, 120, 105],
    [900, 90, 80, 9, 8, 1, 1, 1],
  )
  table_size = each(2, 3)
  var known = Map<List<Int>, Int>()
  least = least_possible(volumes, table_size, edit known)
  expect handling_by_plan(volumes, table_size) == least
  expect least_working_back(volumes, table_size) == least
}

type Shape = all_equal | one_giant | long_tail | steep | few_sizes | uniform

fn Shape.volumes(self, count: Size, seed: u64) -> List<Int> {
  var rng = random.new(seed)
  volumes = List.filled_by(count, rank => match self {
    :all_equal => 100
    :one_giant => if rank == 0 { 1_000_000_000 } else { 1 }
    :long_tail => 20_000 / (rank + 1) + rng.below(20)
    :steep => max(1_000_000_000 >> rng.below(40), 1)
    :few_sizes => 10.pow(rng.below(4))
    :uniform => 1 + rng.below(1_000)
  })

  volumes.sorted().reversed()
}

test "nor does any at either end of a club's sizes" {
  volumes = each(Shape.all).volumes(each(80, 200), 1)
  table_size = each(6, 24)
  expect handling_by_plan(volumes, table_size) == least_working_back(volumes, table_size)
}

type ClubDestinations = Int where 80 <= it <= 200
type ClubTable = Int where 6 <= it <= 24

test "nor does any between those" (
  shape: Shape,
  count: ClubDestinations,
  table_size: ClubTable,
  seed: u64,
) {
  volumes = shape.volumes(count, seed)
  expect handling_by_plan(volumes, table_size) == least_working_back(volumes, table_size)
}

test "every mixed pile has fewer destinations than its box" (
  volumes: List<Volume>,
  table_size: TableSize,
) {
  _ = handling_by_plan(busiest_first(volumes), table_size)
}

// With room for all, the table isn't filled.
expect plan([9, 5], 8) == Plan { pile_count: 3, finished: 2, places: [0, 1] }
expect plan([], 2) == Plan { pile_count: 1, finished: 0, places: [] }

// A long tail is split, instead of being picked through again and again.
expect plan([90, 1, 1, 1, 1, 1, 1, 1, 1, 1], 4).places == [0, 1, 2, 3, 1, 2, 3, 1, 2, 3]
