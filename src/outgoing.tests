import ./destination { Destination }

const ten_cards = Weights { mailing_grams: 100, card_milligrams: 10_000 }
const twenty_cards = Weights { mailing_grams: 200, card_milligrams: 10_000 }

fn two_destinations(weights: Weights) -> State {
  var state = State {}
  for name in ["DARC", "ARI"] {
    state.destinations.put(name, Destination {
      name,
      prefixes: [],
      exceptions: [],
      expected_cards: 1,
      weights,
    })
  }

  state
}

test "a pile tops up its own destination's open bundle, and spills into new ones" {
  var state = two_destinations(ten_cards)
  _ = add_pile(edit state, "ARI", 2, Moment.epoch())
  _ = add_pile(edit state, "DARC", 7, Moment.epoch())
  shares = add_pile(edit state, "DARC", 15, Moment.epoch())
  expect shares == [
    Share { bundle: 2, cards: 3, closes_it: true },
    Share { bundle: 3, cards: 10, closes_it: true },
    Share { bundle: 4, cards: 2, closes_it: false },
  ]
  expect state.bundles.all().values().map(bundle => bundle.cards) == [2, 10, 10, 2]
}

test "a lower mailing weight closes an open bundle, and a higher one reopens none" {
  var state = two_destinations(twenty_cards)
  _ = add_pile(edit state, "DARC", 12, Moment.epoch())
  _ = add_pile(edit state, "ARI", 12, Moment.epoch())
  for weights in [ten_cards, twenty_cards] {
    reweigh(edit state, "DARC", weights)
    expect state.bundles.all().values().map(bundle => bundle.status()) == [:closed, :open]
  }
}
