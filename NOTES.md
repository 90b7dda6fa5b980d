# Notes

## Open questions
- **Where does a card for `DL/S51AB` go?** A call sign is matched as it's printed, from the left, so
  that card follows `DL`, and an exception for `S51AB` doesn't cover `S51AB/P`. If the club sorts
  by the home call sign, volunteers have to look that one up.
- **Are piles weighed?** They're only counted. A bundle's weight is its count times the weight of a
  card, which is 3 g unless the manager gives another.
- **May a light bundle be mailed?** The spec closes a bundle only at mailing weight, so a quiet
  destination's cards wait until there are enough, or the manager lowers that weight.

## Rules that must always hold
1. Every call sign belongs to exactly one pile of my scheme. An exception beats any prefix, and a
   longer prefix beats a shorter one.
2. A scheme never puts a card in a pile that is mailed to the wrong destination.
3. A scheme never needs more piles than my table holds.
4. No destination gets a pile of its own while a busier one in the same box has to share.
5. No card appears or vanishes unrecorded: counts balance through every split and merge, or the
   difference is written down for good.
6. Nobody else can take or report the box that I'm sorting, and no box is counted twice.
7. A bundle closes with the card that brings it to mailing weight, and no pile joins a closed one.
