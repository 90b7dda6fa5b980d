# Sorting the Contact Cards

An HTTP service that plans how a radio club's volunteers sort sacks of contact cards into bundles.

A manager enters the destinations and the sacks. A volunteer claims a box, says how many piles their
table holds, and gets the scheme that needs the least handling: busy destinations get piles of their
own, and quiet ones share. The volunteer then reports each pile's count. Mixed piles become new
boxes in the queue, and the others join bundles, which close at mailing weight. The manager mails
the bundles that are due in shipments, which stay on record.

## Running it

    stet build
    MANAGER_NAME=maja MANAGER_PASSWORD='a long password' tmp/main

That adds the manager the first time. The server listens on `HOST` and `PORT` (127.0.0.1:8080), and
keeps its data in the folder `DATA` (data). With curl and Python, in another shell:

    token=$(curl -s 127.0.0.1:8080/login --json '{"name":"maja","password":"a long password"}' |
      python3 -c 'import json, sys; print(json.load(sys.stdin)["token"])')
    api() { curl -s -w '\n' -H "Authorization: Bearer $token" -X "$1" "127.0.0.1:8080$2" --json "$3"; }

    api PUT /destinations/DARC '{"name":"Germany","prefixes":["DK","DL"],"expected_cards":900}'
    api PUT /destinations/ARI '{"name":"Italy","prefixes":["I"],"expected_cards":300}'
    api PUT /destinations/REF '{"name":"France","prefixes":["F"],"exceptions":["DL0FR"],"expected_cards":50}'
    api POST /boxes '{"label":"March sack","cards":1000}'
    api POST /boxes/1/claim '{"piles":3}'               # scheme 1: DARC, ARI, and all others
    api GET '/boxes/1/lookup?call=DL0FR'                # pile 3
    api POST /boxes/1/report '{"counts":[700,240,58]}'  # bundle 1 closes, and pile 3 becomes box 2
    api GET /balance                                    # 2 cards are recorded as missing

## If a report is refused

A refused report changes nothing, so it can be sent again.

**409 `scheme_changed`.** Each claim on a box gets a new scheme, numbered from 1, and its piles may
differ from the last one's. A report gives the `scheme` that the cards were sorted by, and leaving
it out means 1. If that isn't the box's present scheme, read `GET /boxes/:number/scheme`, check
your piles against it, and send the counts in its order, with its number.

**409 `far_from_count`.** The piles' total differs from the box's count by more than 20 cards, and
also by more than a tenth of that count. Look for a typing slip. If the counts are right, send them
again with `"confirm": true`, and the difference is recorded for good.

Back up the data folder before you upgrade, since a build from before scheme numbers refuses it once
a claim has been released.

## A mailing day

Going on from there, DARC has bundle 1 closed with 667 cards and bundle 2 open with 33, and ARI has
bundle 3 open with 240.

1. See what's due: closed bundles, and open ones that have cards and were started 90 days ago or
   more. Give `days` for another wait.

       api GET /due            # DARC, with bundle 1
       api GET '/due?days=0'   # also its bundle 2, and ARI's bundle 3

2. Pack one destination's bundles, due or not. If a count is off, recount before you mail.

       api POST /bundles/2/recount '{"cards":32,"expected":33}'

3. Enter the shipment, with the counts that you packed, before you seal it. If a pile has joined a
   bundle meanwhile, nothing is saved, and the answer is 409 `count_changed` with a field such as
   `bundles[1]`. Add those cards, or leave that bundle out, and try again. A shipment has no limit
   on weight, so check its `grams` against the post's.

       api POST /shipments '{"destination":"DARC","note":"RR123456785SI",
         "bundles":[{"number":1,"cards":667},{"number":2,"cards":32}]}'  # shipment 1, of 2,097 g

4. Check the record. DARC's next pile will start a new bundle.

       api GET /shipments
       api GET /balance        # 699 cards are mailed

5. If the parcel comes back, or was entered by mistake, return it. Its bundles can then be recounted
   or mailed anew, and the shipment keeps its figures.

       api POST /shipments/1/return   # bundle 1 is closed again, and bundle 2 is open

Bundles from before there were shipments have no `started`, and count as old enough. Any that you
had already mailed then are still closed, and are due until you enter a shipment for them. Back up
the data folder before you upgrade, since the older build refuses it once it has a new bundle or a
shipment. If an open bundle in an old data folder has outdated weights, save its destination again.

## Putting a mistaken entry right

If a sack was entered twice, or with the wrong count, a manager withdraws it, and enters it again if
need be. Going on from above:

    api POST /boxes '{"label":"May sack","cards":5000}'  # box 3, which should have 500
    api POST /boxes/3/withdraw
    api POST /boxes '{"label":"May sack","cards":500}'   # box 4, so write that number on the sack
    api GET '/boxes?status=withdrawn'                    # box 3, with who withdrew it and when
    api GET /balance                                     # 1,500 received: the March sack and box 4

A withdrawal is final. If you withdraw the wrong sack, enter it again.

Only a sack that's waiting can be withdrawn. If it's claimed, check with whoever has it, and put it
back with `DELETE /boxes/:number/claim` first. Once it's reported, its count and any difference stay
on record, even if every pile was 0. A box made from a pile can't be withdrawn either, and a wrong
count there is recorded as a difference when it's sorted. If it's far out, that report has to be
confirmed.

Back up the data folder before you upgrade, since a build from before withdrawals refuses it once a
sack has been withdrawn.

## Call signs and weights

A call sign is matched as it's given, from the left, and the service doesn't pick the home call sign
out of a longer one. For `DL/S51AB` or `S51AB/P`, a volunteer sorts by the home call sign, `S51AB`,
and looks that one up.

Mailing weight is a target, not a limit. A bundle closes with the card that reaches it, so it's
usually a little over, and its weight is worked out from its count. If your club has a postal limit,
set `mailing_grams` safely under it, with room for heavier cards and the packing.

## Handing over to a new manager

A manager can remove any manager who was added before them, but not themselves or a later one. So
when one leaves, or their password is stolen:

1. Restart the server with a new `MANAGER_NAME` and `MANAGER_PASSWORD`. The name must be one that no
   member has, and that has never been given as `MANAGER_NAME`. Otherwise nobody is added, and
   the log has a warning, unless the name is a present manager's.
2. Log in as the new manager, and find the old one's `id` in `GET /members`.
3. Call `DELETE /members/:id`. Their sessions end, their claimed boxes return to the queue, and the
   records keep their name. Starting the server with that name doesn't bring them back.
4. After a theft, also remove any volunteer whom the club doesn't know, since a manager can add them.

Managers in a data folder from before they could be removed count as added together. They can't
remove each other, and any later one can remove them.

## Backing up

Run these commands, and those for restoring, in the folder where you start the server. If you set
`DATA`, put its folder in place of `data`.

1. Stop the server with Ctrl-C, and wait until it has ended.

2. Copy the whole data folder to a new one, which is named for the time.

       mkdir -p backups && cp -a data/. "backups/$(date -u +%F-%H%M%S)"

3. Start the server again. Keep a copy of the backup on another machine, and keep it private, since
   it has the members' password hashes.

## Restoring a backup

**The server must be stopped for a restore, or writes may be lost.** And never copy a backup's files
over the data folder's own. The two get mixed, and the server may refuse them as "cut short". If
that has happened, these steps put it right.

1. Stop the server with Ctrl-C, and wait until it has ended.

2. Choose the backup. This takes the newest in `backups`. For another, set `backup` to its folder.

       backup=$(ls -d backups/* | tail -n 1)

3. Move the data folder aside, if it's still there, and copy the backup into a new one.

       [ ! -e data ] || mv data "data-replaced-$(date -u +%F-%H%M%S)"
       [ -d "$backup" ] && mkdir -m 700 data && cp -a "$backup/." data

4. Start the server as usual, with `DATA_THERE=1` before the command. If the copy failed, it then
   refuses to start, where it would otherwise start with no data.

5. Check the boxes and the balance. You can then delete the folder that you moved aside.

Everything since the backup is undone. So remove again any member who was removed since, and tell
members that their passwords are as they were then. The numbers that boxes, schemes, bundles and
shipments got since will be given out again. So relabel those, and have volunteers check their piles
against `GET /boxes/:number/scheme` before they report.

## Routes

| Route | Who | What it does |
|-|-|-|
| `POST /login` | anyone | `{name, password}` gives a bearer `token` |
| `GET /healthz` | anyone | Says whether the server is up |
| `POST /logout` | member | Ends the session |
| `POST /password` | member | `{old_password, new_password}` gives a new `token` |
| `POST /members` | manager | `{name, password}` adds a volunteer |
| `GET /members`, `DELETE /members/:id` | manager | Lists members, or removes a volunteer or an earlier manager |
| `PUT /destinations/:code` | manager | Adds or changes one: `{name, prefixes, expected_cards}`, and optionally `exceptions`, `mailing_grams` and `card_milligrams`. One that's left out keeps its saved value, or for a new destination is `[]`, 2000 or 3000. Null is refused. The reply shows what's now saved |
| `GET /destinations`, `GET /destinations/:code` | member | Lists them, or shows one |
| `GET /lookup?call=` | member | A call sign's destination |
| `POST /boxes` | manager | `{label, cards}` queues a sack |
| `GET /boxes?status=`, `GET /boxes/:number` | member | Oldest first: `waiting` (the default), `claimed`, `sorted`, `held`, `written_off` or `withdrawn` |
| `POST /boxes/:number/withdraw` | manager | Strikes out a waiting sack, whose cards then leave the balance. Any other box gets 409: `already_withdrawn`, `not_a_sack` if it was made from a pile, or else `not_waiting` |
| `POST /boxes/:number/claim` | member | `{piles}` takes the box, and gives its scheme: `{scheme, piles}`, where `scheme` is its number |
| `DELETE /boxes/:number/claim` | holder, manager | Puts the box back in the queue |
| `GET /boxes/:number/scheme` | member | A claimed box's scheme, in the same form |
| `GET /boxes/:number/lookup?call=` | member | A call sign's pile in that scheme |
| `POST /boxes/:number/report` | holder | `{counts}`, one for each pile, and optionally the `scheme` that they follow (by default 1), `confirm` and a `note` on a difference. Null is refused. The reply says which box or bundle the cards go in. Any scheme but the present one gets 409 `scheme_changed`, and a total that's far from the box's count gets 409 `far_from_count` unless `confirm` is true |
| `GET /boxes/:number/report` | member | That reply again |
| `POST /boxes/:number/requeue`, `…/write-off` | manager | Has a held box of unexpected cards sorted again, or gives up on it |
| `GET /bundles?status=&destination=`, `GET /bundles/:number` | member | Newest first: `open` (the default), `closed` or `mailed`. Each shows when it was `started`, and a mailed one its `shipment` |
| `POST /bundles/:number/recount` | manager | `{cards}`, and optionally a `note`, corrects the count. Also give `expected`, the count that you're correcting (0 to 100,000), in case a pile joins meanwhile: if the bundle has any other, nothing is saved, and the answer is 409 `count_changed`. A mailed bundle gets 409 `already_mailed` |
| `GET /due?days=` | member | By code, each destination that has due bundles: `{destination, bundles, cards, grams}`, for the 200 with the lowest numbers. `days` is 0 to 3,650, or by default 90 |
| `POST /shipments` | manager | `{destination, bundles}`, and optionally a `note`, mails 1 to 200 different bundles, each given as `{number, cards}`. The first at fault refuses them all, with 404, or 409 `already_mailed`, `wrong_destination` or `count_changed` |
| `POST /shipments/:number/return` | manager | Makes its bundles the club's again. A second return gets 409 `already_returned` |
| `GET /shipments?status=&destination=`, `GET /shipments/:number` | member | Newest first: `mailed` (the default) or `returned` |
| `GET /differences` | member | Each count that didn't match, newest first |
| `GET /balance` | member | `received + extra - missing`, and where those cards are, including `mailed` |

A list is `{items, next}`. Pass `next` as `?from=` for the next page, and `?limit=` for up to 200
items. A failure is `{error, message}`, with the `field` if one is at fault. To retry a write safely,
send the same `Idempotency-Key` header, which lasts a day. A retry gets the first reply, except that
one of `POST /members`, or of a report whose reply was over about 1 MB, gets 409 `already_done`.
NOTES.md has the finer rules and the limits.

## How sure it is

The numbers are those of the rules in NOTES.md. The proofs take it that the store works as
documented. They don't show that a request never panics, which would save nothing.

What's said of a request is proved of the code that its route calls. Who may call each route, and
that a route adds no refusal of its own, are only tested.

A *finished* pile has one destination, and joins its bundles. A *mixed* pile is sorted again.

Proved of a claim and its scheme:
- (1) A lookup finds a prefix or an exception whenever one covers the call sign. An exception wins,
  and otherwise the longest prefix.
- (1) The saved scheme has all of the manager's prefixes and exceptions at that moment. Each of the
  box's destinations that isn't retired is in exactly one pile, and no other is in any.
- (1, 2) A call sign goes to its destination's pile, or else to the last, which is never a finished
  one. So a finished pile is given only its own destination's cards.
- (1, 2) The labels in the reply lead each call sign to that pile and to no other, for a volunteer
  who looks for an exception, then for the longest prefix, and otherwise takes the last pile.
- (15) The scheme's number in the reply is the one that a report has to name.
- (3) The scheme has no more piles than the request says that the table holds.
- (4) If a destination has a finished pile, so does every one in the box that the manager expects
  more cards for. That any destination gets one, and that sorting comes to an end, are only tested.
- (6) A member's claim is accepted exactly when the box is waiting and they aren't at their limit of
  claims. Counting their claims, and the limit of 20, are only tested.

Proved of a report:
- (6, 15) It's accepted exactly when it comes from the box's holder, names the box's present scheme,
  has a count for each pile, with 100,000 cards or fewer in all, and either is confirmed or is
  within 20 cards or a tenth of the box's count. One that's refused changes nothing.
- (15) Unless it's confirmed, it records no more cards than that as extra or missing.
- (2) A finished pile joins bundles of its own destination. A mixed one becomes a new box that
  lists that pile's destinations, and is held for a manager if there are none.
- (5) The saved report accounts for each pile's whole count, and each bundle and new box gains just
  what the report says. If the total isn't the box's count, a difference is recorded with both.

Proved of a withdrawal:
- It's accepted exactly when the box is a sack and is waiting. One that's refused changes nothing.
- (5) The cards received and the cards in boxes each fall by just that sack's count. No other box
  changes, nor any scheme, bundle or report, and no difference is recorded.

Proved of saving a destination:
- (8) If it exists, each field that's left out keeps its value. Each one that's given is saved.

Proved of a recount:
- (9) It's accepted exactly when the bundle exists, isn't mailed and, if `expected` is given, has
  that count. The bundle then has the new count. One that's refused changes nothing.

Proved of the bundles that are listed as due for a destination:
- There are at most 200. Each is that destination's, and is closed, or else is open, has cards and
  is old enough. If there are fewer than 200, no such bundle is left out.

Proved of a shipment of 1 to 200 different bundles, and of a return:
- (12) A shipment is accepted exactly when each bundle exists, isn't mailed, is that destination's
  and has the count that was given. It's saved under an unused number with just those bundles and
  counts. They are then mailed in it, and no other bundle changes. One that's refused changes
  nothing.
- A return is accepted exactly when the shipment exists and hasn't been returned. Its bundles leave
  it with their counts. A closed one keeps its weights, and an open one gets its destination's. No
  other bundle changes, and no difference is recorded. One that's refused changes nothing.

Proved of every change that any route saves:
- (1) No prefix or exception has two destinations, and no destination is removed.
- (5) The sums in `/balance` add up: the cards received, plus the extra and less the missing, equal
  those in boxes, in bundles, mailed and written off. A withdrawn sack counts on neither side.
- (5) No report or difference is changed or removed.
- (5) A box keeps its count. It keeps its destinations too, except that a held box may be requeued
  for all destinations.
- (6) Nobody claims a box in another's name. Only its holder changes a claimed box, though a manager
  may put it back. A box has a scheme exactly while it's claimed, and that scheme is never replaced.
- (15) A new box's scheme number is 1. It goes up by one when a claim is released, and at no other
  time, so no two of a box's schemes have the same number.
- (6) Only a claimed box becomes sorted, and then it has a report. A box that's sorted or written
  off never changes again.
- (2) A bundle keeps its destination, and its `started` is always the time that it was made.
- (7) Unless it's mailed, a bundle is closed exactly when it has reached its mailing weight. No pile
  adds a card after the one that closes it.
- (5, 7) Only a recount lowers a bundle's count, or changes a closed one's. The old count and the
  new are then recorded as a difference.
- (7) An open bundle has its destination's current weights. A closed one keeps those that it closed
  with, unless a recount finds it short of them.
- (11) A mailed bundle is in exactly one shipment that hasn't been returned, which is for its
  destination and has its count. It doesn't change until that shipment is returned.
- (12) A shipment is never removed, and changes only once, by being returned.
- (13) The balance's `mailed` equals the cards in shipments that haven't been returned.
- (14) Only a waiting sack becomes withdrawn. It keeps its label and its count, and its `changed`
  has the caller's id and the time. It's never changed or removed after that, so no other box gets
  its number.

Some of these rules are proved to stay true, starting from an empty data folder. So they aren't
proved of one that was edited by other means, or written before the rule was added. They are the
balance and its `mailed`, which boxes have schemes, open bundles' weights, which shipment has a
mailed bundle, and that no prefix or exception has two destinations, which the labels rely on.

Checked on every change, and not proved: the limits on destinations, prefixes and exceptions.

Rule 10, that no manager can remove themselves or a later one, is only partly proved. Each member
has a rank, and the server library lets a manager remove only someone of a lower rank. The compiler
checks that the program never changes a rank or goes round the library's check. The rank that's
worked out for a new manager is proved to be above all those in the list of members. That the list
is whole, and that the manager gets that rank, are only tested.

Only tested:
- That no way of sorting handles fewer cards, if the volumes are as expected, later tables are the
  same size, and each keeps a pile that takes unexpected cards. For up to eight destinations, the
  plan is compared with trying every layout. For 80 to 200 destinations and 6 to 24 piles, it's
  compared with a second method, which also takes it that a busier destination never has to finish
  later. Both comparisons include destinations at 0, which only break ties.
- (16) That multiplying every volume by the same number above 0 changes no pile.
- That a pile joins the oldest open bundle, and that the report says which bundles it closed.
- Which refusal a report gets, and the defaults for its `scheme` and `confirm`.
- Which refusal a shipment, a return or a mailed bundle's recount gets, and which bundle it names.
- Which refusal a withdrawal or a withdrawn box gets, the name in its `changed`, and the lists of
  boxes.
- That due bundles and a shipment's come lowest number first, and that a full due list has the
  lowest. Also their grams, their totals, which destinations `/due` shows, and the lists of
  shipments. Bundles, shipments and what's due are compared with a plain model, over drawn sequences
  of requests.
- That a data folder from before there were shipments, withdrawals or scheme numbers opens as it
  was.
- That the commands for backing up and restoring work as they're written.
- That only a held box is written off or requeued.
- That a new destination gets the defaults, and that null is refused.
- That the routes use what was sent, such as a new sack's count, a recount's two numbers, the `days`
  for `/due`, and the call sign to look up, in capitals or not.
- That the JSON in a reply shows the destination, box, piles, report or shipment that was saved.
- How `/balance` divides its totals: extra or missing, open or closed, and written off or not.
- When a start warns about `MANAGER_NAME`.
- Who may remove whom, what a removal ends, and that a removed manager doesn't come back.
- Races, crashes, retries and the largest sizes.
