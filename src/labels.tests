import ./destination { Volume }
import ./directory { Entry, Kind }

// Every call sign of one to three letters A and B, so that entries often overlap.
fn all_signs() -> List<CallSign> {
  "A B AA AB BA BB AAA AAB ABA ABB BAA BAB BBA BBB".words().map(word => CallSign(word))
}

// The piles that a volunteer could choose by the labels alone.
pub fn piles_by_reading(labels: [Label], call: CallSign) -> List<Int> {
  positions = List.filled_by(labels.size, at => Int(at))
  by_exception = positions.filter(at => labels[at].exceptions.has(call))
  if not by_exception.is_empty() { return by_exception }
  for size in reverse 1..call.size() + 1 {
    by_prefix =
      positions.filter(at => labels[at].prefixes.has(CallSign(Text(call).first_bytes(size))))
    if not by_prefix.is_empty() { return by_prefix }
  }

  [labels.size - 1]
}

type SignIndex = Int where 0 <= it < 14
type Place = Int where 0 <= it < 5
type SmallTable = Int where 2 <= it <= 6

test "the labels lead each call sign to exactly one pile, which is the scheme's" (
  drawn: List<(Kind, SignIndex, Place)>,
  in_box: List<(Place, Volume)>,
  table_size: SmallTable,
) {
  signs = all_signs()
  unique_entries = Map.of(drawn, ((kind, sign, place)) => ((kind, sign), place))
  entries = unique_entries.map(((kind, sign), place) => Entry {
    kind,
    sign: signs[sign],
    destination: "{place}",
  })

  scheme = Scheme(entries, Map.of(in_box, ((place, volume)) => ("{place}", volume)), table_size)
  labels = for_scheme(scheme)
  for call in signs {
    expect piles_by_reading(labels, call) == [scheme.pile_for(call)]
  }
}

test "a destination that isn't in the box is mentioned only where it could be mistaken" {
  entries = [("I", "ARI"), ("IS", "SARDINIA"), ("F", "REF")].map(((sign, code)) => Entry {
    kind: :prefix,
    sign: CallSign(sign),
    destination: code,
  })

  scheme = Scheme(entries, Map.of_pairs([("ARI", 5)]), 4)
  expect for_scheme(scheme)
    == [Label { prefixes: [CallSign("I")] }, Label { prefixes: [CallSign("IS")] }]
}
