# Sorting the Contact Cards

Radio amateurs confirm their contacts with postcards. A club gets these in bulk, sorts them by the
call sign on each, and mails them on. This HTTP service shares that work among volunteers who have
room for only a few heaps of cards at a time. It tells each of them how to sort so that cards are
picked up as seldom as possible, and it keeps account of every card until it's mailed.

## How the sorting works

The club's members are *managers*, who enter the work and mail the results, and *volunteers*, who
sort. A manager can sort too.

- A *destination* is a place that cards are mailed to, such as Germany's card bureau. A manager
  gives it the *prefixes* that its call signs start with, any *exceptions*, which are whole call
  signs that go there whatever their prefix, and its *volume*, which is how many cards to expect.
- A *box* is one sorting job: some cards that wait in the queue until a volunteer *claims* them.
- A *sack* is a box of cards as they arrived at the club. A manager enters it with its count.
- A *pile* is one heap on the volunteer's table. A *finished* pile has one destination's cards. A
  *mixed* pile has to be sorted again, so it becomes a new box.
- A *scheme* says which call signs go on which pile. The service plans one at each claim, for the
  number of piles that the table holds. Busy destinations get finished piles first.
- A *bundle* collects one destination's finished piles. It's open until it reaches the destination's
  *mailing weight*, and is then closed. A pile joins the oldest open bundle, and what doesn't fit
  goes on to the next.
- A *shipment* is the record of bundles that were mailed together.

When the volunteer has sorted a box, they *report* each pile's count, and are told where to put it.
If the total isn't the box's count, the *difference* is recorded.

A scheme's last pile is always mixed, since it also takes unknown call signs and cards that were in
the wrong box. If it has no destinations of its own, its box is *held* until a manager has it sorted
again or writes it off.

## Running it

Build the server with the Stet toolchain, and start it from the project's folder.

    stet build
    MANAGER_NAME=maja MANAGER_PASSWORD='a long password' tmp/main

The first start adds maja as the manager. The server listens on `HOST` and `PORT`, which by default
are 127.0.0.1 and 8080, and keeps its data in the folder `DATA`, which by default is `data`.

## Sorting a sack

This example needs a server with no data yet, Python 3, and curl 7.82 or later. Run it in a second
shell. The next two sections go on from where it ends.

1. Define two helpers. `log_in` prints a member's token, and `api` sends a request with one.

       url=http://127.0.0.1:8080
       log_in() {
         curl -s "$url/login" --json "$1" | python3 -c 'import json, sys; print(json.load(sys.stdin)["token"])'
       }
       api() { curl -s -w '\n' -H "Authorization: Bearer $1" -X "$2" "$url$3" --json "$4"; }

2. Maja enters four destinations, a volunteer called Ana, and a sack, which becomes box 1.

       maja=$(log_in '{"name":"maja","password":"a long password"}')
       api $maja PUT /destinations/DARC '{"name":"Germany","prefixes":["DK","DL"],"expected_cards":900}'
       api $maja PUT /destinations/ARI '{"name":"Italy","prefixes":["I"],"expected_cards":300}'
       api $maja PUT /destinations/REF '{"name":"France","prefixes":["F"],"exceptions":["DL0FR"],"expected_cards":50}'
       api $maja PUT /destinations/HRS '{"name":"Croatia","prefixes":["9A"],"expected_cards":40}'
       api $maja POST /members '{"name":"ana","password":"another long password"}'
       api $maja POST /boxes '{"label":"March sack","cards":1000}'

3. Ana's table holds three piles. She claims the box, and the reply is her scheme, with the prefixes
   and exceptions to write on each pile. She can also look up any card that she's unsure of.

       ana=$(log_in '{"name":"ana","password":"another long password"}')
       api $ana GET /boxes                          # box 1 is waiting
       api $ana POST /boxes/1/claim '{"piles":3}'   # DARC, ARI, and a mixed pile for all others
       api $ana GET '/boxes/1/lookup?call=DL0FR'    # pile 3

4. She sorts the cards, and reports the counts. The reply says where they go. DARC's cards close
   bundle 1 with 667, which weigh 2,001 g, and start bundle 2 with 33. ARI's start bundle 3. The
   mixed pile becomes box 2.

       api $ana POST /boxes/1/report '{"counts":[700,240,58]}'

5. She sorts box 2 in the same way. REF's cards start bundle 4, and HRS's start bundle 5.

       api $ana POST /boxes/2/claim '{"piles":3}'   # REF, HRS, and a pile for any others
       api $ana POST /boxes/2/report '{"counts":[33,25,0]}'

6. The queue is now empty. Her first counts were 2 short of the sack's 1,000, and that's on record.

       api $ana GET /boxes      # none is waiting
       api $ana GET /balance    # 667 cards in closed bundles, 331 in open ones, and 2 missing

## A mailing day

1. Maja sees what's due, which is the closed bundles, and the open ones that have cards and were
   started 90 days ago or more. She can give `days` for another wait.

       api $maja GET /due            # DARC, with bundle 1
       api $maja GET '/due?days=0'   # all five bundles

2. She packs one destination's bundles, whether they're due or not. Bundle 2 turns out to have 32
   cards, so she enters a recount before she mails it.

       api $maja POST /bundles/2/recount '{"cards":32,"expected":33}'

3. She enters the shipment, with the counts that she packed, before she seals it. If a pile has
   joined a bundle meanwhile, nothing is saved, and the answer is 409 `count_changed` with a field
   such as `bundles[1]`. She would then add those cards, or leave that bundle out, and try again. A
   shipment has no limit on its weight, so she checks its `grams` against the post's.

       api $maja POST /shipments '{"destination":"DARC","note":"RR123456785SI",
         "bundles":[{"number":1,"cards":667},{"number":2,"cards":32}]}'  # shipment 1, of 2,097 g

4. She checks the record. DARC's next pile would start a new bundle.

       api $maja GET /shipments
       api $maja GET /balance        # 699 cards are mailed

5. If the parcel comes back, or was entered by mistake, she returns the whole shipment. Its bundles
   can then be recounted or mailed anew, and the shipment keeps its figures.

       api $maja POST /shipments/1/return   # bundle 1 is closed again, and bundle 2 is open

## Putting a mistaken entry right

If a sack was entered twice, or with the wrong count, a manager withdraws it, and enters it again if
need be. A withdrawn sack keeps its number, label and count, but its cards count as never received.

    api $maja POST /boxes '{"label":"May sack","cards":5000}'  # box 3, which should have 500
    api $maja POST /boxes/3/withdraw
    api $maja POST /boxes '{"label":"May sack","cards":500}'   # box 4, so write that on the sack
    api $maja GET '/boxes?status=withdrawn'                    # box 3, with who withdrew it and when
    api $maja GET /balance                                     # 1,500 received: boxes 1 and 4

A withdrawal is final. If you withdraw the wrong sack, enter it again.

Only a sack that's waiting can be withdrawn. If it's claimed, check with whoever has it, and put it
back with `DELETE /boxes/:number/claim` first. Once it's reported, its count and any difference stay
on record, even if every pile was 0. A box made from a pile can't be withdrawn either, and a wrong
count there is recorded as a difference when it's sorted. If it's far out, that report has to be
confirmed.

## If a report is refused

A refused report changes nothing, so it can be sent again.

**409 `scheme_changed`** means that the counts may be for other piles. Each claim on a box gets the
next scheme number, from 1, even if its piles are the same as before or it's another member's. A
report gives the `scheme` that the cards were sorted by, and leaving it out means 1. If that isn't
the box's present scheme, read `GET /boxes/:number/scheme`, check your piles against it, and send
the counts in its order, with its number.

**409 `far_from_count`** means that the piles' total differs from the box's count by more than 20
cards, and also by more than a tenth of that count. Look for a typing slip. If the counts are right,
send them again with `"confirm": true`, and the difference is recorded for good.

## Destinations, call signs and weights

A scheme is fixed when its box is claimed, so a manager's edits apply only to later claims. To move
a prefix or an exception, take it from its old destination first. A destination is never deleted. To
*retire* it, save it with `"prefixes": []` and `"exceptions": []`, and it gets no pile in new
schemes.

A call sign is matched as it's given, from the left. So `DL/S51AB` follows the prefix `DL`, and an
exception for `S51AB` doesn't cover `S51AB/P`. For such a card, a volunteer picks out the home call
sign, `S51AB`, and sorts by that.

Mailing weight is a target, not a limit. A bundle closes with the card that reaches it, so it's
usually a little over. Nothing is weighed, and a bundle's weight is its count times the weight of a
card. If your club has a postal limit, set `mailing_grams` safely under it, with room for heavier
cards and the packing.

## Handing over to a new manager

A manager can remove any manager who was added before them, but not themselves or a later one. So
when one leaves, or their password is stolen:

1. Restart the server with a new `MANAGER_NAME` and `MANAGER_PASSWORD`. The name must be one that no
   member has, and that has never been given as `MANAGER_NAME`. Otherwise the server starts but adds
   nobody, and logs a warning, unless the name is a present manager's, in any capitals.
2. Log in as the new manager, and find the old one's `id` in `GET /members`.
3. Call `DELETE /members/:id`. Their sessions end, their claimed boxes return to the queue, and the
   records keep their name. Starting the server with that name doesn't bring them back.
4. After a theft, also remove any volunteer whom the club doesn't know, since a manager can add
   them.

## Backing up

Run these commands, and those for restoring, in the folder where you start the server. If you set
`DATA`, put its folder in place of `data`.

1. Stop the server with Ctrl-C, and wait until it has ended.

2. Copy the whole data folder to a new one, which is named for the time.

       mkdir -p backups && cp -a data/. "backups/$(date -u +%F-%H%M%S)"

3. Start the server again. Keep a copy of the backup on another machine, and keep it private, since
   it has the members' password hashes.

## Restoring a backup

**The server must be stopped for a restore, or writes may be lost.** And never copy a backup's files
over the data folder's own. The two get mixed, and the server may refuse them as "cut short". If
that has happened, these steps put it right.

1. Stop the server with Ctrl-C, and wait until it has ended.

2. Choose the backup. This takes the newest in `backups`. For another, set `backup` to its folder.

       backup=$(ls -d backups/* | tail -n 1)

3. Move the data folder aside, if it's still there, and copy the backup into a new one.

       [ ! -e data ] || mv data "data-replaced-$(date -u +%F-%H%M%S)"
       [ -d "$backup" ] && mkdir -m 700 data && cp -a "$backup/." data

4. Start the server as usual, with `DATA_THERE=1` before the command. If the copy failed, it then
   refuses to start, where it would otherwise start with no data.

5. Check the boxes and the balance. You can then delete the folder that you moved aside.

Everything since the backup is undone. So remove again any member who was removed since, and tell
members that their passwords are as they were then. The numbers that boxes, schemes, bundles and
shipments got since will be given out again. So relabel those, and have volunteers check their piles
against `GET /boxes/:number/scheme` before they report.

## Upgrading, and older data folders

Back up the data folder before you upgrade. A new build opens an older folder as it is, but an older
build refuses a folder once it has something that the build doesn't know, such as a shipment, a new
bundle, a withdrawn sack or a released claim.

- In a folder from before there were shipments, bundles have no `started`, and count as old enough
  to be due. Any that you had already mailed are still closed, and are due until you enter a
  shipment for them.
- In a folder from before schemes had numbers, a box's present scheme, or else its next, is
  number 1.
- Managers from before they could be removed count as added together. They can't remove each other,
  and any later one can remove them.
- An open bundle in an old folder may have outdated weights. Save its destination again to put that
  right.

## Routes

| Route | Who | What it does |
|-|-|-|
| `POST /login` | anyone | `{name, password}` gives a bearer `token` |
| `GET /healthz` | anyone | Says whether the server is up |
| `POST /logout` | member | Ends the session |
| `POST /password` | member | `{old_password, new_password}` gives a new `token` |
| `POST /members` | manager | `{name, password}` adds a volunteer |
| `GET /members`, `DELETE /members/:id` | manager | Lists members, or removes a volunteer or an earlier manager |
| `PUT /destinations/:code` | manager | Adds or changes one: `{name, prefixes, expected_cards}`, and optionally `exceptions`, `mailing_grams` and `card_milligrams`. One that's left out keeps its saved value, or for a new destination is `[]`, 2000 or 3000. Null is refused. The reply shows what's now saved |
| `GET /destinations`, `GET /destinations/:code` | member | Lists them, or shows one |
| `GET /lookup?call=` | member | A call sign's destination |
| `POST /boxes` | manager | `{label, cards}` queues a sack |
| `GET /boxes?status=`, `GET /boxes/:number` | member | Oldest first: `waiting` (the default), `claimed`, `sorted`, `held`, `written_off` or `withdrawn` |
| `POST /boxes/:number/withdraw` | manager | Strikes out a waiting sack, whose cards then leave the balance. Any other box gets 409: `already_withdrawn`, `not_a_sack` if it was made from a pile, or else `not_waiting` |
| `POST /boxes/:number/claim` | member | `{piles}` takes the box, and gives its scheme: `{scheme, piles}`, where `scheme` is its number |
| `DELETE /boxes/:number/claim` | holder, manager | Puts the box back in the queue |
| `GET /boxes/:number/scheme` | member | A claimed box's scheme, in the same form |
| `GET /boxes/:number/lookup?call=` | member | A call sign's pile in that scheme |
| `POST /boxes/:number/report` | holder | `{counts}`, one for each pile, and optionally the `scheme` that they follow (by default 1), `confirm` and a `note` on a difference. Null is refused. The reply says which box or bundle the cards go in. Any scheme but the present one gets 409 `scheme_changed`, and a total that's far from the box's count gets 409 `far_from_count` unless `confirm` is true |
| `GET /boxes/:number/report` | member | That reply again |
| `POST /boxes/:number/requeue`, `…/write-off` | manager | Has a held box of unexpected cards sorted again, or gives up on it |
| `GET /bundles?status=&destination=`, `GET /bundles/:number` | member | Newest first: `open` (the default), `closed` or `mailed`. Each shows when it was `started`, and a mailed one its `shipment` |
| `POST /bundles/:number/recount` | manager | `{cards}`, and optionally a `note`, corrects the count. Also give `expected`, the count that you're correcting (0 to 100,000), in case a pile joins meanwhile: if the bundle has any other, nothing is saved, and the answer is 409 `count_changed`. Null is refused. A mailed bundle gets 409 `already_mailed`, whatever count is `expected` |
| `GET /due?days=` | member | By code, each destination that has due bundles: `{destination, bundles, cards, grams}`, for the 200 with the lowest numbers. `days` is 0 to 3,650, or by default 90 |
| `POST /shipments` | manager | `{destination, bundles}`, and optionally a `note`, mails 1 to 200 different bundles, each given as `{number, cards}`. The first at fault, in the order given, refuses them all, with 404, or 409 `already_mailed`, `wrong_destination` or `count_changed` |
| `POST /shipments/:number/return` | manager | Makes its bundles the club's again. A second return gets 409 `already_returned` |
| `GET /shipments?status=&destination=`, `GET /shipments/:number` | member | Newest first: `mailed` (the default) or `returned` |
| `GET /differences` | member | Each count that didn't match, newest first |
| `GET /balance` | member | `received + extra - missing`, and where those cards are, including `mailed` |

A list is `{items, next}`. Pass `next` as `?from=` for the next page, and `?limit=` for up to 200
items. A failure is `{error, message}`, with the `field` if one is at fault. To retry a write
safely, send the same `Idempotency-Key` header, which lasts a day. A retry gets the first reply,
except that one of `POST /members`, or of a report whose reply was over about 1 MB, gets 409
`already_done`. NOTES.md has the finer rules and the limits.

## How sure it is

In short, the compiler proves that every call sign has exactly one pile in a scheme, that a finished
pile gets only its own destination's call signs, and that a scheme fits the table. Starting from an
empty data folder, it also proves that counts balance or the difference is recorded, that a bundle
closes at its mailing weight, and that no bundle is in two shipments that are still out. That a
scheme needs the least handling is only tested. So are who may call each route, which refusal a
request gets, and what happens in races, crashes and retries.

The details follow, with the numbers of the rules in NOTES.md. To check it all, run
`stet prove --thorough`, and then `stet test --thorough --scripts`.

The proofs take it that the store works as documented. They don't show that a request never panics,
which would save nothing. What's said of a request is proved of the code that its route calls. That
a route adds no refusal of its own is only tested.

Proved of a claim and its scheme:
- (1) A lookup finds a prefix or an exception whenever one covers the call sign. An exception wins,
  and otherwise the longest prefix.
- (1) The saved scheme has all of the manager's prefixes and exceptions at that moment. Each of the
  box's destinations that isn't retired is in exactly one pile, and no other is in any.
- (1, 2) A call sign goes to its destination's pile, or else to the last, which is never a finished
  one. So a finished pile is given only its own destination's cards.
- (1, 2) The labels in the reply lead each call sign to that pile and to no other, for a volunteer
  who looks for an exception, then for the longest prefix, and otherwise takes the last pile.
- (14) The scheme's number in the reply is the one that a report has to name.
- (3) The scheme has no more piles than the request says that the table holds.
- (4) If a destination has a finished pile, so does every one in the box that the manager expects
  more cards for. That any destination gets one, and that sorting comes to an end, are only tested.
- (6) A member's claim is accepted exactly when the box is waiting and they aren't at their limit of
  claims. Counting their claims, and the limit of 20, are only tested.

Proved of a report:
- (6, 14) It's accepted exactly when it comes from the box's holder, names the box's present scheme,
  has a count for each pile, with 100,000 cards or fewer in all, and either is confirmed or is
  within 20 cards or a tenth of the box's count. One that's refused changes nothing.
- (14) Unless it's confirmed, it records no more cards than that as extra or missing.
- (2) A finished pile joins bundles of its own destination. A mixed one becomes a new box that
  lists that pile's destinations, and is held for a manager if there are none.
- (5) The saved report accounts for each pile's whole count, and each bundle and new box gains just
  what the report says. If the total isn't the box's count, a difference is recorded with both.

Proved of a withdrawal:
- It's accepted exactly when the box is a sack and is waiting. One that's refused changes nothing.
- (5) The cards received and the cards in boxes each fall by just that sack's count. No other box
  changes, nor any scheme, bundle or report, and no difference is recorded.

Proved of saving a destination:
- (8) If it exists, each field that's left out keeps its value. Each one that's given is saved.

Proved of a recount:
- (9) It's accepted exactly when the bundle exists, isn't mailed and, if `expected` is given, has
  that count. The bundle then has the new count. One that's refused changes nothing.

Proved of the bundles that are listed as due for a destination:
- There are at most 200. Each is that destination's, and is closed, or else is open, has cards and
  is old enough. If there are fewer than 200, no such bundle is left out.

Proved of a shipment of 1 to 200 different bundles, and of a return:
- (12) A shipment is accepted exactly when each bundle exists, isn't mailed, is that destination's
  and has the count that was given. It's saved under an unused number with just those bundles and
  counts. They are then mailed in it, and no other bundle changes. One that's refused changes
  nothing.
- A return is accepted exactly when the shipment exists and hasn't been returned. Its bundles leave
  it with their counts. A closed one keeps its weights, and an open one gets its destination's. No
  other bundle changes, and no difference is recorded. One that's refused changes nothing.

Proved of every change that any route saves:
- (1) No prefix or exception has two destinations, and no destination is removed.
- (5) The sums in `/balance` add up: the cards received, plus the extra and less the missing, equal
  those in boxes, in bundles, mailed and written off. A withdrawn sack counts on neither side.
- (5) No report or difference is changed or removed.
- (5) A box keeps its count. It keeps its destinations too, except that a held box may be requeued
  for all destinations.
- (6) Nobody claims a box in another's name. Only its holder changes a claimed box, though a manager
  may put it back. A box has a scheme exactly while it's claimed, and that scheme is never replaced.
- (14) A new box's scheme number is 1. It goes up by one when a claim is released, and at no other
  time, so no two of a box's schemes have the same number.
- (6) Only a claimed box becomes sorted, and then it has a report. A box that's sorted or written
  off never changes again.
- (2) A bundle keeps its destination. A new one's `started` is the time that it's made, and no
  bundle's ever changes.
- (7) Unless it's mailed, a bundle is closed exactly when it has reached its mailing weight. No pile
  adds a card after the one that closes it.
- (5, 7) Only a recount lowers a bundle's count, or changes a closed one's. The old count and the
  new are then recorded as a difference.
- (7) An open bundle has its destination's current weights. A closed one keeps those that it closed
  with, unless a recount finds it short of them.
- (11) A mailed bundle is in exactly one shipment that hasn't been returned, which is for its
  destination and has its count. It doesn't change until that shipment is returned.
- (12) A shipment is never removed, and changes only once, by being returned.
- (5) The balance's `mailed` equals the cards in shipments that haven't been returned.
- (13) Only a waiting sack becomes withdrawn. It keeps its label and its count, and its `changed`
  has the caller's id and the time. It's never changed or removed after that, so no other box gets
  its number.

Some of these rules are proved to stay true, starting from an empty data folder. So they aren't
proved of one that was edited by other means, or written before the rule was added. They are the
balance and its `mailed`, which boxes have schemes, open bundles' weights, which shipment has a
mailed bundle, and that no prefix or exception has two destinations, which the labels rely on.

Checked on every change, and not proved: the limits on destinations, prefixes and exceptions.

Rule 10, that no manager can remove themselves or a later one, is only partly proved. Each member
has a rank, and the server library lets a manager remove only someone of a lower rank. The compiler
checks that the program never changes a rank or goes round the library's check. The rank that's
worked out for a new manager is proved to be above all those in the list of members. That the list
is whole, and that the manager gets that rank, are only tested.

Only tested:
- That no way of sorting handles fewer cards, if the volumes are as expected, later tables are the
  same size, and each keeps a pile that takes unexpected cards. For up to eight destinations, the
  plan is compared with trying every layout. For 80 to 200 destinations and 6 to 24 piles, it's
  compared with a second method, which also takes it that a busier destination never has to finish
  later. Both comparisons include destinations at 0, which only break ties.
- (15) That multiplying every volume by the same number above 0 changes no pile.
- That a pile joins the oldest open bundle, and that the report says which bundles it closed.
- Which refusal a report gets, and the defaults for its `scheme` and `confirm`.
- Which refusal a shipment, a return or a mailed bundle's recount gets, and which bundle it names.
- Which refusal a withdrawal or a withdrawn box gets, the name in its `changed`, and the lists of
  boxes.
- That due bundles and a shipment's come lowest number first, and that a full due list has the
  lowest. Also their grams, their totals, which destinations `/due` shows, and the lists of
  shipments. Bundles, shipments and what's due are compared with a plain model, over drawn sequences
  of requests.
- That a data folder from before there were shipments, withdrawals or scheme numbers opens as it
  was.
- That the example, and the commands for backing up and restoring, work as they're written.
- That only a held box is written off or requeued.
- That a new destination gets the defaults, and that null is refused.
- That the routes use what was sent, such as a new sack's count, a recount's two numbers, the `days`
  for `/due`, and the call sign to look up, in capitals or not.
- That the JSON in a reply shows the destination, box, piles, report or shipment that was saved.
- How `/balance` divides its totals: extra or missing, open or closed, and written off or not.
- When a start warns about `MANAGER_NAME`.
- Who may remove whom, what a removal ends, and that a removed manager doesn't come back.
- Who may call each route, sessions, the limit on a member's name, and paging.
- Races, crashes, retries and the largest sizes.
