import ./bundle { Bundle }

// An old build's recount could reopen a bundle without giving it its destination's weights.
test "saving a destination as it is puts right an open bundle whose weights are outdated" {
  fields = json.decode<Fields>(
    `{"name":"Germany","prefixes":["DL"],"expected_cards":9,"mailing_grams":500}`
  )
  var state = State {}
  germany = save(edit state, "DARC", fields)
  state.bundles.put(1, Bundle { destination: "DARC", weights: usual_weights, cards: 660 })

  _ = save(edit state, "DARC", fields)
  expect state.bundles.get(1)?.weights == germany.weights
  expect state.bundles.get(1)?.status() == :closed
}
