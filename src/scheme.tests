fn europe() -> List<Entry> {
  prefixes = [("DL", "DARC"), ("I", "ARI"), ("IS", "SARDINIA"), ("F", "REF"), ("9A", "HRS")]
  prefixes.map(((sign, destination)) => Entry { kind: :prefix, sign: CallSign(sign), destination })
    + [Entry { kind: :exception, sign: CallSign("DL0FR"), destination: "REF" }]
}

fn scheme_for(volumes: [(Text, Volume)], table_size: TableSize) -> Scheme {
  Scheme(europe(), Map.of_pairs(volumes), table_size)
}

test "the busiest destinations get the piles of their own" {
  scheme = scheme_for([("REF", 20), ("DARC", 900), ("HRS", 0), ("ARI", 300)], 3)
  expect scheme.piles == [:finished("DARC"), :finished("ARI"), :mixed(["REF", "HRS"])]
  expect scheme.pile_for(CallSign("DL1AB")) == 0
  expect scheme.pile_for(CallSign("IK2AB")) == 1
  expect scheme.pile_for(CallSign("DL0FR")) == 2
}

test "a card that wasn't expected goes on the last pile, even if a shorter prefix has another" {
  scheme = scheme_for([("ARI", 300)], 9)
  expect scheme.piles == [:finished("ARI"), :mixed([])]
  expect scheme.pile_for(CallSign(each("IS0AB", "DL1AB", "ZZ9ZZ"))) == 1
}

test "destinations with no expected cards are still separated" {
  scheme = scheme_for([("ARI", 0), ("REF", 0)], 2)
  expect scheme.piles == [:finished("ARI"), :mixed(["REF"])]
}

expect scheme_for([], 5).piles == [:mixed([])]

fn with_codes(volumes: [Int]) -> Map<Text, Volume> {
  Map.of_pairs(List.filled_by(volumes.size, at => ("D{at}", Volume(volumes[at]))))
}

// What it costs to pick up a destination's cards once. No sorting picks up 200 destinations 100,000
// times in all, so one expected card outweighs all the handling of those at 0.
fn cost(volume: Int) -> Int {
  if volume == 0 { 1 } else { volume * 100_000 }
}

// Sorts a box to the end, with a new scheme for each mixed pile.
fn cost_by_schemes(volumes: Map<Text, Volume>, table_size: TableSize) -> Int {
  var total = volumes.values().sum(volume => cost(volume))
  for pile in Scheme([], volumes, table_size).piles {
    if pile is :mixed(codes) and not codes.is_empty() {
      expect codes.size < volumes.size
      total += cost_by_schemes(Map.of(codes, code => (code, volumes[code])), table_size)
    }
  }

  total
}

test "no way of sorting handles fewer expected cards, or as few and those at 0 less often" {
  busy: List<Int> = each([], [1], [1, 1], [2, 1], [1, 1, 1], [1, 2, 1])
  volumes = busy + List.filled(each(0..=4), 0)
  table_size: TableSize = each(2, 3)
  var known = Map<List<Int>, Int>()
  expect cost_by_schemes(with_codes(volumes), table_size)
    == planner.least_possible(volumes.map(cost), table_size, edit known)
}

type ClubVolume = Int where 0 <= it <= 1_000
type ClubVolumes = List<ClubVolume> where it.size <= 50
type IdleCount = Int where 0 <= it <= 150
type ClubTable = Int where 2 <= it <= 24

fn with_idle(volumes: [ClubVolume], idle: IdleCount) -> List<Int> {
  volumes.map(volume => Int(volume)) + List.filled(idle, 0)
}

test "nor does any at a club's sizes" (drawn: ClubVolumes, idle: IdleCount, table_size: ClubTable) {
  volumes = with_idle(drawn, idle)
  expect cost_by_schemes(with_codes(volumes), table_size)
    == planner.least_working_back(volumes.map(cost), table_size)
}

type Factor = Int where 2 <= it <= 1_000_000

test "multiplying every volume by the same number changes no pile" (
  drawn: ClubVolumes,
  idle: IdleCount,
  factor: Factor,
  table_size: ClubTable,
) {
  volumes = with_idle(drawn, idle)
  expect Scheme([], with_codes(volumes.map(volume => volume * factor)), table_size)
    == Scheme([], with_codes(volumes), table_size)
}

test "if every volume is 0, the piles are those for equal volumes" (
  count: IdleCount,
  table_size: ClubTable,
) {
  expect Scheme([], with_codes(List.filled(count, 0)), table_size)
    == Scheme([], with_codes(List.filled(count, 1)), table_size)
}
