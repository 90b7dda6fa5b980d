# Notes

## Rules that must always hold
1. Every call sign belongs to exactly one pile of my scheme. An exception beats any prefix, and a
   longer prefix beats a shorter one.
2. A scheme never puts a card in a pile that is mailed to the wrong destination.
3. A scheme never needs more piles than my table holds.
4. No destination gets a pile of its own while a busier one in the same box has to share.
5. No card appears or vanishes unrecorded: counts balance through every split and merge, or the
   difference is written down for good.
6. Nobody else can take or report the box that I'm sorting, and no box is counted twice.
7. A bundle closes with the card that brings it to mailing weight, and no pile joins a closed one.
8. Saving a destination never changes a field that I left out.
9. A recount that gives `expected` changes nothing unless the bundle has just that count.
10. No manager can remove themselves or a later manager, so the club always has one.
11. A mailed bundle is in exactly one shipment that hasn't been returned, addressed to its own
    destination, and doesn't change until that is returned.
12. A shipment is saved whole or not at all, with just the counts that I gave. Its figures are kept
    for good, whatever later happens to its bundles.
13. The balance's `mailed` equals the cards in shipments that haven't been returned, and the balance
    still adds up.
14. A withdrawn sack stays on record for good, with who withdrew it and when, and never changes
    again.
15. A report is accepted only for the scheme that it names and, if it's far from the box's count,
    only when confirmed. A refused one changes nothing.
16. Multiplying every expected volume by the same number above 0 never changes a scheme's piles.

## Other rules
- An exception is one whole call sign. Call signs and prefixes are 1 to 32 letters, digits and
  slashes, in either case. A destination's code is 1 to 32 capitals, digits and hyphens.
- A call sign is matched as it's given, from the left. So `DL/S51AB` follows `DL`, and an exception
  for `S51AB` doesn't cover `S51AB/P`.
- A prefix or an exception belongs to one destination. To move it, take it from the old one first.
- A destination is never deleted. To retire it, save it with `"prefixes": []` and `"exceptions": []`,
  and it gets no pile in new schemes.
- A scheme has the least handling of the destinations whose volume is above 0. Among those that tie
  on that, it has the least handling of the ones at 0, counted as equal. Equal volumes go by code.
- A table holds 2 to 1,000 piles. A scheme assumes that later volunteers' tables are the same size.
- If no destination stands out, a first pass may have only mixed piles, since that's less work.
- Every table, however small, keeps its last pile for unknown call signs and cards that were put in
  the wrong box. It's never mailed, so a destination that's alone on it is sorted once more. If it
  has no destinations of its own, it becomes a held box, which waits for a manager.
- A scheme is fixed when the box is claimed. The manager's later edits apply to later claims.
- Every claim on a box gets the next scheme number, even if its piles are the same as before, or
  it's another member's. In a data folder from before schemes had numbers, a box's present scheme,
  or else its next, is number 1.
- A report with a malformed field gets 400 first. Then come the checks on the box, its holder, the
  scheme's number, the counts and how far they are from the box's count, in that order. `confirm`
  overrides only the last. A recount needs no confirming.
- A claim doesn't expire. It ends with a report, a release or its holder's removal.
- A report that's accepted is final, and any difference from the box's count is recorded. A mistyped
  pile is put right when its box is sorted or its bundle recounted, unless it was typed as 0. Those
  cards can only come back as a new sack, and are then received twice.
- A manager can withdraw a sack while it's waiting, even if it was claimed and released before. It
  keeps its number, label and count, but its cards count as never received, and no difference is
  recorded. No other box can be withdrawn, and a recorded difference is never cancelled.
- A write-off is final.
- A box made from a pile is refused a withdrawal as `not_a_sack`, whatever its status.
- A report's or a recount's note is kept only with a difference. An empty pile makes no box or
  bundle.
- A pile joins its destination's oldest open bundle, and what doesn't fit goes on to the next.
- Piles are counted, not weighed. A bundle's weight is its count times the weight of a card.
- Mailing weight is a target, not a limit. With the usual weights a bundle closes at 2,001 g. A lower
  weight or a recount can leave one far heavier, and it isn't split.
- A bundle's `started` is the time of the report that made it, and never changes, even if it's
  emptied and filled again. One from before that was kept has none, and counts as old enough to be
  due.
- A bundle is due if it's closed, or if it's open, has cards, and was started at least `days` times
  24 hours ago by the server's clock. So an open one that was started ahead of the clock isn't due,
  even at `days=0`.
- Any bundle with cards can be mailed: open or closed, due or not, and of a retired destination too.
  A shipment has no limit on its weight.
- A bundle's grams are rounded down, and those of a shipment or of what's due add up the rounded
  ones.
- The first bundle at fault, in the order given, refuses a shipment. A destination that doesn't
  exist has no refusal of its own, since no bundle is that destination's.
- A return is of a whole shipment, is final, and records no difference. A bundle that was closed
  when it was mailed is closed, with its own weights. One that was open gets its destination's
  current weights, and is open unless it reaches those.
- New weights apply to a destination's open bundles, and may close them. A closed or mailed one
  keeps its own, so correcting a weight reopens no bundle.
- A recount without `expected` replaces whatever count the bundle has, so a pile that joined during
  it is recorded as missing. A null `expected` is refused.
- If a recount finds a closed bundle under its own weight, it gets its destination's current
  weights, and is open again unless it reaches those. A recount that finds too many cards leaves
  them in it. A mailed bundle can't be recounted, whatever count is `expected`.
- Every member sees all of the club's sorting. Records keep the name of a member who is removed.
- A volunteer who forgets their password is removed and added again. A manager who does hands over
  to themselves under a new name.
- A `MANAGER_NAME` is used once, whatever its capitals from A to Z. Other letters' capitals make a new
  name, so once `žiga` is removed, `ŽIGA` adds a manager. If a volunteer has the name at the time,
  no manager is added, then or later.
- A start logs a warning if its `MANAGER_NAME` is a volunteer's, or was used before and is no
  manager's now, and goes on all the same. A present manager's name, in any capitals, gets none.
- A `?from=` that isn't a `next` gives the first page.
- Limits: 500 destinations, 20,000 prefixes and exceptions in all, 50,000 cards in a sack, 100,000 in
  a report or a recount, and 20 claims for each member. Mailing weight is 100 g to 50 kg, and a card
  weighs 0.5 g to 10 g. A member's name has up to 64 bytes, a destination's name or a sack's label
  200, and a note 2,000. A shipment has 1 to 200 different bundles, each of 1 to 100,000 cards.
