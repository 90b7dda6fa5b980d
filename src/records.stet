// What is written down for good: where each box's cards went, and each count that didn't match.
import json { Json }
import ./bundle { BundleNumber }
import ./card_box { BoxNumber, CardCount }
import ./stamp { Stamp }

// Piles are numbered from 1.
pub data ToBox { pile: Int, cards: CardCount, number: BoxNumber }

pub data ToBundle {
  pile: Int,
  cards: CardCount,
  number: BundleNumber,
  destination: Text,
  closes_it: Bool,
}

pub type Move = box(ToBox) | bundle(ToBundle)
pub Move is Json { tag = :member("to") }
pub ToBox is Json
pub ToBundle is Json

pub spec fn Move.cards_from_pile(self, pile: Int) -> Int {
  match self {
    :box(to) => if to.pile == pile { to.cards } else { 0 }
    :bundle(to) => if to.pile == pile { to.cards } else { 0 }
  }
}

pub spec fn Move.cards_to_box(self, number: BoxNumber) -> Int {
  if self is :box(to) and to.number == number { to.cards } else { 0 }
}

pub spec fn Move.cards_to_bundle(self, number: BundleNumber) -> Int {
  if self is :bundle(to) and to.number == number { to.cards } else { 0 }
}

pub type Note = Text where it.size <= 2_000
pub type Counted = box(BoxNumber) | bundle(BundleNumber)

pub data Difference { of: Counted, expected: CardCount, counted: CardCount, note: Note, by: Stamp }
pub Difference is Json

// It's negative if cards were missing.
pub fn Difference.extra_cards(self) -> Int { @counted - @expected }
