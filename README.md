# Sorting the Contact Cards

An HTTP service that plans how a radio club's volunteers sort sacks of contact cards into bundles.

A manager enters the destinations and the sacks. A volunteer claims a box, says how many piles their
table holds, and gets the scheme that needs the least handling: busy destinations get piles of their
own, and quiet ones share. The volunteer then reports each pile's count. Shared piles become new
boxes in the queue, and the others join bundles, which close at mailing weight.

## Running it

    stet build
    MANAGER_NAME=maja MANAGER_PASSWORD='a long password' tmp/main

That adds the manager the first time. The server listens on `HOST` and `PORT` (127.0.0.1:8080), and
keeps its data in the folder `DATA` (data). With curl and Python, in another shell:

    token=$(curl -s 127.0.0.1:8080/login --json '{"name":"maja","password":"a long password"}' |
      python3 -c 'import json, sys; print(json.load(sys.stdin)["token"])')
    api() { curl -s -w '\n' -H "Authorization: Bearer $token" -X "$1" "127.0.0.1:8080$2" --json "$3"; }

    api PUT /destinations/DARC '{"name":"Germany","prefixes":["DK","DL"],"expected_cards":900}'
    api PUT /destinations/ARI '{"name":"Italy","prefixes":["I"],"expected_cards":300}'
    api PUT /destinations/REF '{"name":"France","prefixes":["F"],"exceptions":["DL0FR"],"expected_cards":50}'
    api POST /boxes '{"label":"March sack","cards":1000}'
    api POST /boxes/1/claim '{"piles":3}'               # DARC, ARI, and REF with all others
    api GET '/boxes/1/lookup?call=DL0FR'                # pile 3
    api POST /boxes/1/report '{"counts":[700,240,58]}'  # bundle 1 closes, and pile 3 becomes box 2
    api GET /balance                                    # 2 cards are recorded as missing

## Routes

| Route | Who | What it does |
|-|-|-|
| `POST /login` | anyone | `{name, password}` gives a bearer `token` |
| `GET /healthz` | anyone | Says whether the server is up |
| `POST /logout` | member | Ends the session |
| `POST /password` | member | `{old_password, new_password}` gives a new `token` |
| `POST /members` | manager | `{name, password}` adds a volunteer |
| `GET /members`, `DELETE /members/:id` | manager | Lists members, or removes a volunteer |
| `PUT /destinations/:code` | manager | Adds or replaces one: `{name, prefixes, expected_cards}`, and optionally `exceptions`, `mailing_grams` (2000) and `card_milligrams` (3000) |
| `GET /destinations`, `GET /destinations/:code` | member | Lists them, or shows one |
| `GET /lookup?call=` | member | A call sign's destination |
| `POST /boxes` | manager | `{label, cards}` queues a sack |
| `GET /boxes?status=`, `GET /boxes/:number` | member | Oldest first: `waiting` (the default), `claimed`, `sorted`, `held` or `written_off` |
| `POST /boxes/:number/claim` | member | `{piles}` takes the box, and gives its scheme |
| `DELETE /boxes/:number/claim` | holder, manager | Puts the box back in the queue |
| `GET /boxes/:number/scheme` | member | A claimed box's scheme |
| `GET /boxes/:number/lookup?call=` | member | A call sign's pile in that scheme |
| `POST /boxes/:number/report` | holder | `{counts}`, one for each pile, and optionally a `note` on a difference. The reply says which box or bundle the cards go in |
| `GET /boxes/:number/report` | member | That reply again |
| `POST /boxes/:number/requeue`, `…/write-off` | manager | Has a held box of unexpected cards sorted again, or gives up on it |
| `GET /bundles?status=&destination=`, `GET /bundles/:number` | member | Newest first: `open` (the default) or `closed` |
| `POST /bundles/:number/recount` | manager | `{cards}`, and optionally a `note`, corrects the count |
| `GET /differences` | member | Each count that didn't match, newest first |
| `GET /balance` | member | `received + extra - missing`, and where those cards are |

A list is `{items, next}`. Pass `next` as `?from=` for the next page, and `?limit=` for up to 200
items. A failure is `{error, message}`, with the `field` if one is at fault. To retry a write safely,
send the same `Idempotency-Key` header. NOTES.md has the finer rules and the limits.

## How sure it is

Proved, given that the store works as documented:
- A lookup finds a prefix or an exception whenever one covers the call sign. An exception wins, and
  otherwise the longest prefix.
- A scheme has each destination that it was made for in exactly one pile. A call sign goes to its
  destination's pile, or else to the last, which is never a finished one. So a finished pile is
  given only its own destination's cards.
- A scheme has no more piles than the table holds.
- If a destination has a pile of its own, so does every busier one in that scheme.
- Every saved change keeps the cards received, with the recorded differences, equal to those in
  boxes (written off or not) and bundles. No report or difference is ever changed or removed.
- Only its holder changes a claimed box, though a manager may put it back. A box that's sorted or
  written off never changes again.
- A bundle is closed exactly when it has reached its mailing weight, and filling it stops at the card
  that does so.

Checked on every change: a prefix or an exception has one destination, only a recount changes a
closed bundle, and a box has a scheme while it's claimed.

Only tested:
- That no way of sorting handles fewer cards, if the volumes are as expected, later tables are the
  same size, and each keeps a pile that takes unexpected cards. It's compared with trying every
  layout, for up to eight destinations. That sorting comes to an end is also only tested.
- Gathering a box's destinations and prefixes for its scheme, the labels that are sent for its piles,
  and moving each reported pile to the right box or bundle.
- The sums in `/balance`, who may call each route, races, crashes and the largest sizes.
