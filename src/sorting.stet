// What becomes of the piles that a volunteer reports.
import error
import ./bundle { Bundle }
import ./card_box { BoxNumber, CardBox, CardCount }
import ./ledger
import ./outgoing
import ./queue
import ./records { Difference, Move, Note, ToBox, ToBundle }
import ./scheme { Pile }
import ./stamp { Stamp }
import ./state { State }

// `counts` has the cards on each pile of the box's scheme.
pub fn report(edit state: State, number: BoxNumber, counts: [CardCount], note: Note, by: Stamp) {
  claim if succeeds { balances_but_for(old state, state, 0) }
  claim outgoing.only_filled(old state, state)

  expected = queue.find(state, number).cards
  scheme = queue.finish(edit state, number, by)
  if counts.size != scheme.piles.size {
    fail error.bad_request(
      "Give a count for each of the {scheme.piles.size} piles.",
      code: "wrong_piles",
    )
  }

  counted = error.check_field(
    "counts",
    CardCount.of(counts.sum(count => Int(count))),
    "must add up to 100,000 or less",
  )
  ledger.record(edit state, Difference { of: :box(number), expected, counted, note, by })

  var moves = List<Move>()
  for at, cards in counts {
    invariant balances_but_for(old state, state, counted - counts[..at].sum(count => Int(count)))
    invariant outgoing.only_filled(old state, state)

    if cards == 0 { continue }
    pile = CountedPile { box: number, number: at + 1, contents: scheme.piles[at], cards }
    moves.append(put_away(edit state, pile, by))
  }

  state.reports.insert(number, moves)
}

// Whether the counts balance, apart from the cards that are still on the volunteer's table.
spec fn balances_but_for(before: State, after: State, on_table: Int) -> Bool {
  after.boxes.sum_change(before.boxes, CardBox.cards_received) == 0
    and after.differences.sum_change(before.differences, Difference.extra_cards) is some(recorded)
    and after.boxes.sum_change(before.boxes, CardBox.cards_inside) is some(boxed)
    and after.bundles.sum_change(before.bundles, Bundle.cards_inside) is some(bundled)
    and recorded == boxed + bundled + on_table
}

data CountedPile { box: BoxNumber, number: Int, contents: Pile, cards: CardCount }

fn put_away(edit state: State, pile: CountedPile, by: Stamp) -> List<Move> {
  match pile.contents {
    :finished(destination) => {
      shares = outgoing.add_pile(edit state, destination, pile.cards)
      shares.map(share => Move.bundle(ToBundle {
        pile: pile.number,
        cards: share.cards,
        number: share.bundle,
        destination,
        closes_it: share.closes_it,
      }))
    }
    :mixed(destinations) => {
      box = CardBox {
        label: "Pile {pile.number} of box {pile.box}",
        cards: pile.cards,
        from_box: pile.box,
        destinations,
        // Sorting the cards that nobody expected would only give the same pile again.
        status: if destinations.is_empty() { :held } else { :waiting },
        changed: by,
      }

      [:box(ToBox { pile: pile.number, cards: pile.cards, number: queue.add(edit state, box) })]
    }
  }
}
