// The cards that are mailed to one destination together.
import ./card_box { CardCount }
import ./shipment { ShipmentNumber }

// Bundles are numbered from 1, since people have to write the number on the bundle.
pub type BundleNumber = Int

// With these, a bundle closes at 10 to 100,000 cards.
pub type MailingGrams = Int where 100 <= it <= 50_000
pub type CardMilligrams = Int where 500 <= it <= 10_000

pub data Weights { mailing_grams: MailingGrams, card_milligrams: CardMilligrams }

// The usual limit on a letter abroad, and the weight of a usual card.
pub const usual_weights = Weights { mailing_grams: 2_000, card_milligrams: 3_000 }

pub type Status = open | closed | mailed

pub data Bundle {
  destination: Text,
  weights: Weights,
  cards: CardCount = 0,
  started: Moment? = none,  // when the report that made it came, unless that wasn't yet kept
  shipment: ShipmentNumber? = none,  // the one that it's mailed in
}

pub fn Bundle.cards_inside(self) -> Int { @cards }

pub fn Bundle.cards_mailed(self) -> Int {
  if @shipment is none { 0 } else { @cards }
}

pub fn Bundle.milligrams(self) -> Int { @cards * @weights.card_milligrams }

// It's rounded down, so that an open bundle never seems to have reached its weight.
pub fn Bundle.grams(self) -> Int { @milligrams() / 1_000 }

pub fn Bundle.status(self) -> Status {
  claim (result is :mailed) == (@shipment is not none)
  claim if @shipment is none {
    (result is :closed) == (@cards * @weights.card_milligrams >= @weights.mailing_grams * 1_000)
  }

  if @shipment is not none { return :mailed }
  if @cards >= @full_count() { :closed } else { :open }
}

// The fewest cards that reach mailing weight.
fn Bundle.full_count(self) -> Int {
  (@weights.mailing_grams * 1_000).ceil_div(@weights.card_milligrams)
}

// Takes cards from a pile until the bundle closes, and returns how many it took.
pub fn Bundle.fill(edit self, offered: CardCount) -> CardCount {
  require @status() is :open and offered > 0
  claim 0 < result <= offered and @cards == old @cards + result
  claim self == Bundle { ..old self, cards: @cards }
  claim result == offered or @status() is :closed

  // Without its last card, it would be under mailing weight.
  claim (@cards - 1) * @weights.card_milligrams < @weights.mailing_grams * 1_000

  taken = min(offered, @full_count() - @cards)
  @cards += taken
  taken
}

test "a bundle closes with the card that reaches mailing weight" {
  var bundle = Bundle { destination: "DARC", weights: usual_weights }
  first = bundle.fill(666)
  expect first == 666 and bundle.status() is :open
  second = bundle.fill(10)
  expect second == 1 and bundle.status() is :closed and bundle.milligrams() == 2_001_000
}

test "exactly the mailing weight is enough" {
  weights = Weights { mailing_grams: 100, card_milligrams: 4_000 }
  expect Bundle { destination: "DARC", weights, cards: 25 }.status() is :closed
}
