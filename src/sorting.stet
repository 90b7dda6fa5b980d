// What becomes of the piles that a volunteer reports.
import error
import ./bundle { Bundle, BundleNumber }
import ./card_box { BoxNumber, CardBox, CardCount, SchemeNumber }
import ./ledger
import ./outgoing
import ./queue
import ./records { Difference, Move, Note, ToBox, ToBundle }
import ./scheme { Pile, Scheme }
import ./stamp { Stamp }
import ./state { State }

// `scheme_number` names the scheme that the volunteer followed, and `counts` has the cards on each
// of its piles.
pub fn report(
  edit state: State,
  number: BoxNumber,
  scheme_number: SchemeNumber,
  counts: [CardCount],
  is_confirmed: Bool,
  note: Note,
  by: Stamp,
) {
  claim if succeeds { balances_but_for(old state, state, 0) }
  claim outgoing.only_filled(old state, state, by.at)

  // It's accepted just if it's from the box's holder, is for the box's present scheme, and has a
  // believable count for each pile. A total that's far from the box's count has to be confirmed.
  claim succeeds
    == ((old state).boxes.row(number) is some(box)
      and box.status is :claimed
      and box.changed.member_id == by.member_id
      and box.scheme_number == scheme_number
      and (old state).schemes.row(number)?.piles.size == counts.size
      and counts.sum(count => Int(count)) <= 100_000
      and (is_confirmed or is_near(counts.sum(count => Int(count)), box.cards)))
  claim if fails { identical(state, old state) }

  // A slip can't move the club's books by more than 20 cards or a tenth of the box.
  claim if succeeds and not is_confirmed {
    (old state).boxes.row(number) is some(box)
      and state.differences.sum_change(old state.differences, Difference.extra_cards) is some(extra)
      and extra.abs() <= max(20, box.cards / 10)
  }

  claim if succeeds { records_difference(number, counts, old state, state) }

  // The saved report sends each pile whole to the right place, and that's where its cards are.
  claim if succeeds {
    (old state).schemes.row(number) is some(used)
      and state.reports.row(number) is some(saved)
      and saved.all(move => is_right(move, number, used.piles, state))
      and empties_piles(saved, counts)
      and bundles_follow(saved, old state, state)
      and boxes_follow(saved, old state, state)
  }

  // The order of these checks is a rule, since the first that fails gives the refusal.
  box = queue.find(state, number)
  queue.check_status(box, :claimed)
  queue.check_holder(box, by)
  check_scheme_number(box, scheme_number)
  scheme = queue.scheme_of_claimed(state, number)
  counted = checked_total(counts, scheme)
  if not is_confirmed { check_not_far(counted, box) }

  queue.finish(edit state, number, box, by)
  ledger.record(edit state, Difference { of: :box(number), expected: box.cards, counted, note, by })

  spec emptied = state
  var moves = List<Move>()
  for at, cards in counts {
    invariant balances_but_for(old state, state, counted - counts[..at].sum(count => Int(count)))
    invariant outgoing.only_filled(old state, state, by.at)
    invariant moves.all(move => is_right(move, number, scheme.piles, state))
    invariant empties_piles(moves, counts[..at])
    invariant bundles_follow(moves, old state, state)
    invariant boxes_follow(moves, old state, state)
    invariant keeps_boxes(emptied, state)

    if cards == 0 { continue }
    pile = CountedPile { box: number, number: at + 1, contents: scheme.piles[at], cards }
    moves.append(put_away(edit state, pile, by))
  }

  state.reports.insert(number, moves)
}

fn check_scheme_number(box: CardBox, scheme_number: SchemeNumber) {
  if scheme_number != box.scheme_number {
    fail error.conflict(
      "The box's scheme is now number {box.scheme_number}. Check your piles against the new scheme.",
      code: "scheme_changed",
    )
  }
}

// Fails unless there's a count for each pile, and their total is one that a box could hold.
fn checked_total(counts: [CardCount], scheme: Scheme) -> CardCount {
  if counts.size != scheme.piles.size {
    fail error.bad_request(
      "Give a count for each of the {scheme.piles.size} piles.",
      code: "wrong_piles",
    )
  }

  error.check_field(
    "counts",
    CardCount.of(counts.sum(count => Int(count))),
    "must add up to 100,000 or less",
  )
}

// Refuses a total that's so far from the box's count that it may be a typing slip.
fn check_not_far(counted: CardCount, box: CardBox) {
  gap = (counted - box.cards).abs()
  if gap > 20 and gap * 10 > box.cards {
    fail error.conflict(
      "The piles add up to {counted} cards, but the box has {box.cards}. Check them, or confirm the report.",
      code: "far_from_count",
    )
  }
}

// Whether a total is within 20 cards of a box's count, or within a tenth of it.
spec fn is_near(total: Int, cards: Int) -> Bool {
  cards - 20 <= total <= cards + 20 or 9 * cards <= 10 * total <= 11 * cards
}

// Whether the counts balance, apart from the cards that are still on the volunteer's table.
spec fn balances_but_for(before: State, after: State, on_table: Int) -> Bool {
  after.boxes.sum_change(before.boxes, CardBox.cards_received) == 0
    and after.differences.sum_change(before.differences, Difference.extra_cards) is some(recorded)
    and after.boxes.sum_change(before.boxes, CardBox.cards_inside) is some(boxed)
    and after.bundles.sum_change(before.bundles, Bundle.cards_inside) is some(bundled)
    and recorded == boxed + bundled + on_table
}

// If the piles don't add up to the box's count, a new difference has both. Otherwise there's none.
spec fn records_difference(
  number: BoxNumber,
  counts: [CardCount],
  before: State,
  after: State,
) -> Bool {
  box = before.boxes.row(number) else return false
  total = counts.sum(count => Int(count))
  if total == box.cards { return identical(after.differences, before.differences) }
  after.differences.row(before.differences.size() + 1)
      is some(Difference { of, expected, counted, .. })
    and of == :box(number)
    and expected == box.cards
    and counted == total
}

// A finished pile joins a bundle of its own destination. A mixed one becomes a box that lists just
// its destinations, and is held if it has none.
spec fn is_right(move: Move, sorted: BoxNumber, piles: [Pile], after: State) -> Bool {
  match move {
    :bundle(to) => 1 <= to.pile <= piles.size
      and piles[to.pile - 1] == :finished(to.destination)
      and after.bundles.row(to.number)?.destination == to.destination
    :box(to) => 1 <= to.pile <= piles.size
      and piles[to.pile - 1] is :mixed(listed)
      and after.boxes.row(to.number) is some(box)
      and box.from_box == sorted
      and box.destinations == listed
      and box.status == if listed.size == 0 { :held } else { :waiting }
  }
}

// The moves from each pile add up to its count.
spec fn empties_piles(moves: [Move], counts: [CardCount]) -> Bool {
  every pile: Int {
    moves.sum(move => move.cards_from_pile(pile))
      == if 1 <= pile <= counts.size { counts[pile - 1] } else { 0 }
  }
}

// Each bundle grew by just what was moved to it.
spec fn bundles_follow(moves: [Move], before: State, after: State) -> Bool {
  every number: BundleNumber {
    outgoing.cards_in(after, number) - outgoing.cards_in(before, number)
      == moves.sum(move => move.cards_to_bundle(number))
  }
}

// Each new box has just what was moved to it, and nothing was moved to an older one.
spec fn boxes_follow(moves: [Move], before: State, after: State) -> Bool {
  every number: BoxNumber {
    moves.sum(move => move.cards_to_box(number))
      == if before.boxes.row(number) is none { after.boxes.row(number)?.cards else 0 } else { 0 }
  }
}

spec fn keeps_boxes(before: State, after: State) -> Bool {
  every number: BoxNumber {
    before.boxes.row(number) is none or after.boxes.row(number) == before.boxes.row(number)
  }
}

data CountedPile { box: BoxNumber, number: Int, contents: Pile, cards: CardCount }

fn put_away(edit state: State, pile: CountedPile, by: Stamp) -> List<Move> {
  claim bundles_follow(result, old state, state)
  claim boxes_follow(result, old state, state)
  claim keeps_boxes(old state, state)
  claim every number: Int {
    result.sum(move => move.cards_from_pile(number))
      == if number == pile.number { pile.cards } else { 0 }
  }

  match pile.contents {
    :finished(destination) => {
      shares = outgoing.add_pile(edit state, destination, pile.cards, by.at)
      shares.map(share => Move.bundle(ToBundle {
        pile: pile.number,
        cards: share.cards,
        number: share.bundle,
        destination,
        closes_it: share.closes_it,
      }))
    }
    :mixed(destinations) => {
      box = CardBox {
        label: "Pile {pile.number} of box {pile.box}",
        cards: pile.cards,
        from_box: pile.box,
        destinations,
        // Sorting the cards that nobody expected would only give the same pile again.
        status: if destinations.is_empty() { :held } else { :waiting },
        changed: by,
      }

      [:box(ToBox { pile: pile.number, cards: pile.cards, number: queue.add(edit state, box) })]
    }
  }
}
