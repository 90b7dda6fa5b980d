import ./bundle { usual_weights }
import ./card_box { CardCount }

const march = Moment.from_seconds(1_803_891_600)

fn bundle_of(cards: CardCount, started: Moment?) -> Bundle {
  Bundle { destination: "DARC", weights: usual_weights, cards, started }
}

test "an open bundle is due exactly that many times 24 hours after it was started" {
  (days, hours): (Days, Int) = each((0, 0), (1, 24), (90, 2_160), (3_650, 87_600))
  expect is_due(bundle_of(1, march), days, march + 1h * hours)
  expect not is_due(bundle_of(666, march), days, march + 1h * hours - 1ms)
}

test "a closed bundle is always due, and an empty or mailed one never is" {
  (days, started): (Days, Moment?) = (each(0, 3_650), each(none, some(march)))
  now = march + 24h * each(-1, 0, 100_000)
  expect is_due(bundle_of(667, started), days, now)
  expect not is_due(bundle_of(0, started), days, now)
  expect not is_due(Bundle { ..bundle_of(each(5, 667), started), shipment: 1 }, days, now)
}

expect is_due(bundle_of(1, none), 3_650, Moment.epoch())

test "the list has the 200 due bundles with the lowest numbers, whether open or closed" {
  kinds = [
    bundle_of(667, march),
    bundle_of(5, none),
    bundle_of(0, none),
    bundle_of(5, march),
    Bundle { ..bundle_of(667, march), destination: "ARI" },
  ]
  pattern: List<Int> = each([0], [1], [0, 1], [2, 3, 4, 1], [4, 0, 3, 1, 1, 2], [2, 3, 4])

  var state = State {}, expected = List<BundleNumber>()
  for number in 1..=1_000 {
    kind = pattern[number % pattern.size]
    state.bundles.put(number, kinds[kind])
    if kind <= 1 and expected.size < 200 { expected.push(number) }
  }

  expect bundles(state, "DARC", 1, march).map(((number, _)) => number) == expected
}
