# Notes

## Rules that must always hold
1. Every call sign belongs to exactly one pile of my scheme. An exception beats any prefix, and a
   longer prefix beats a shorter one.
2. A scheme never puts a card in a pile that is mailed to the wrong destination.
3. A scheme never needs more piles than my table holds.
4. No destination gets a pile of its own while a busier one in the same box has to share.
5. No card appears or vanishes unrecorded: counts balance through every split and merge, or the
   difference is written down for good. The balance's `mailed` equals the cards in shipments that
   haven't been returned.
6. Nobody else can take or report the box that I'm sorting, and no box is counted twice.
7. A bundle closes with the card that brings it to mailing weight, and no pile joins a closed one.
8. Saving a destination never changes a field that I left out.
9. A recount that gives `expected` changes nothing unless the bundle has just that count.
10. No manager can remove themselves or a later manager, so the club always has one.
11. A mailed bundle is in exactly one shipment that hasn't been returned, addressed to its own
    destination, and doesn't change until that is returned.
12. A shipment is saved whole or not at all, with just the counts that I gave. Its figures are kept
    for good, whatever later happens to its bundles.
13. A withdrawn sack stays on record for good, with who withdrew it and when, and never changes
    again.
14. A report is accepted only for the scheme that it names and, if it's far from the box's count,
    only when confirmed. A refused one changes nothing.
15. Multiplying every expected volume by the same number above 0 never changes a scheme's piles.

## Other rules
README.md and SPEC.md give the rest.

- A scheme has the least handling of the destinations whose volume is above 0, taking it that later
  volunteers' tables are the same size. Among those that tie on that, it has the least handling of
  the ones at 0, counted as equal. Equal volumes go by code. If no destination stands out, the least
  handling may mean that every pile is mixed.
- Even the smallest table keeps its last pile mixed, so a destination that's alone on that pile is
  sorted once more.
- A claim doesn't expire. It ends with a report, a release or its holder's removal.
- A report with a malformed field gets 400 first. Then come the checks on the box, its holder, the
  scheme's number, the counts and how far they are from the box's count, in that order. `confirm`
  overrides only the last.
- An accepted report, a write-off and a return are final. A mistyped pile is put right when its box
  is sorted or its bundle recounted. But an empty pile makes no box or bundle, so the cards of one
  that was typed as 0 can only come back as a new sack, and are then received twice.
- A report's or a recount's note is kept only with a difference.
- A recount needs no confirming. Without `expected`, it replaces whatever count the bundle has, so a
  pile that joined during it is recorded as missing.
- An open bundle always goes by its destination's current weights, and closes if it reaches them. So
  does one that's returned after being mailed open, or that a recount finds under its own weight.
  Any other keeps its own, so correcting a weight reopens no bundle.
- A bundle is never split, so a lower weight or a recount can leave it far over its mailing weight.
- A bundle's grams are rounded down, and those of a shipment or of what's due add up the rounded
  ones.
- An open bundle's age is counted in days of 24 hours by the server's clock, from the report that
  made it, even if it was emptied and filled again. So one that was started ahead of the clock isn't
  due, even at `days=0`.
- A retired destination's bundles can still be mailed. A shipment to a destination that doesn't
  exist has no refusal of its own, since no bundle is that destination's.
- Every member sees all of the club's sorting. Records keep the name of any member who is removed.
- A volunteer who forgets their password is removed and added again. A manager who does hands over
  to themselves under a new name.
- A used `MANAGER_NAME` is remembered whatever its capitals, but only for A to Z. So once `žiga` is
  removed, `žIGA` adds nobody, while `ŽIGA` adds a manager. A name counts as used even if it added
  nobody because a volunteer had it.
- A `?from=` that isn't a `next` gives the first page.

The limits:
- There are up to 500 destinations, with 20,000 prefixes and exceptions in all.
- A call sign or a prefix is 1 to 32 letters, digits and slashes, in either case. A destination's
  code is 1 to 32 capitals, digits and hyphens.
- A member's name has up to 64 bytes, a destination's name or a sack's label 200, and a note 2,000.
- A sack has up to 50,000 cards, and a report or a recount 100,000. A bundle is mailed with 1 to
  100,000.
- A table holds 2 to 1,000 piles, and a member holds up to 20 claims.
- Mailing weight is 100 g to 50 kg, and a card weighs 0.5 g to 10 g.
