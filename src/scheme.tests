fn europe() -> List<Entry> {
  prefixes = [("DL", "DARC"), ("I", "ARI"), ("IS", "SARDINIA"), ("F", "REF"), ("9A", "HRS")]
  prefixes.map(((sign, destination)) => Entry { kind: :prefix, sign: CallSign(sign), destination })
    + [Entry { kind: :exception, sign: CallSign("DL0FR"), destination: "REF" }]
}

fn scheme_for(volumes: [(Text, Volume)], table_size: TableSize) -> Scheme {
  Scheme(europe(), Map.of_pairs(volumes), table_size)
}

test "the busiest destinations get the piles of their own" {
  scheme = scheme_for([("REF", 20), ("DARC", 900), ("HRS", 0), ("ARI", 300)], 3)
  expect scheme.piles == [:finished("DARC"), :finished("ARI"), :mixed(["REF", "HRS"])]
  expect scheme.pile_for(CallSign("DL1AB")) == 0
  expect scheme.pile_for(CallSign("IK2AB")) == 1
  expect scheme.pile_for(CallSign("DL0FR")) == 2
}

test "a card that wasn't expected goes on the last pile, even if a shorter prefix has another" {
  scheme = scheme_for([("ARI", 300)], 9)
  expect scheme.piles == [:finished("ARI"), :mixed([])]
  expect scheme.pile_for(CallSign(each("IS0AB", "DL1AB", "ZZ9ZZ"))) == 1
}

test "destinations with no expected cards are still separated" {
  scheme = scheme_for([("ARI", 0), ("REF", 0)], 2)
  expect scheme.piles == [:finished("ARI"), :mixed(["REF"])]
}

expect scheme_for([], 5).piles == [:mixed([])]
