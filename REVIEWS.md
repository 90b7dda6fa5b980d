# Reviews

## 2027-01-09, of 60d20ae

One small bug, in the log. I found no wrong count, wrong pile, lost write or way round the access
rules.

### Bug: an ordinary restart warns that the manager isn't there
- **Input:** on a new data folder, run README.md's command,
  `MANAGER_NAME=maja MANAGER_PASSWORD='a long password' tmp/main`. Stop it, and run it again.
- **Right answer:** no warning, since maja is a working manager. NOTES.md gives a warning for when a
  volunteer has the name, so that no manager is added. The build of 2bb8c35, from before managers
  could be removed, restarts without one.
- **What it did:** every restart logs `WARNING: no working admin has the admin's name. A member has
  it or once had it, so it isn't added again. To add an admin, give a new name`. Yet maja logs in,
  and can call a manager's routes. The same goes for a later manager's name.
- **Harm:** no data is touched. But a handover that failed (`MANAGER_NAME=ana`, a volunteer) logs
  just the same line, so the log can't tell the two apart. An operator who follows its advice adds a
  needless manager, who can remove maja, and whom she can't remove.

### For the owner to decide
I saw each of these. The first four are as README.md or NOTES.md says, but could hurt.
1. **Should a report that's far from the box's count be confirmed first?** It's accepted, is final,
   and its reply doesn't mention the difference.
   - A sack of 500 that was entered as 5,000, and sorted before anyone noticed, leaves 4,500
     `missing` for good. Its withdrawal gets 409. So does that of a sack reported as all 0, which is
     the open question in NOTES.md.
   - A pile of 100 that was typed as 10,000 closed 15 bundles, and all were listed as due. Each
     needs a recount of its own.
   - A pile that's typed as 0 stays `missing`. Entering its cards as a new sack counts them twice in
     `received`.
2. **Should a recount have to give `expected`?** A bundle had 300 cards, 40 more joined, and a
   recount of `{"cards":298}` recorded 42 as missing.
3. **Should a volunteer be told that their scheme is out of date?** After a claim, I gave `S51AB` to
   DARC as an exception. `/lookup` then said DARC, while the box's lookup still gave ZRS's pile,
   which is mailed without another sort. Releasing the claim is the only remedy.
4. **Should a write-off be reversible?** A requeue of a box that was written off gets 409, so its
   cards can only come back as a new sack.
5. **Should the documents give these two limits?** A member's name of 65 letters gets 400
   `bad_name`, though NOTES.md says that "a name" has up to 200 bytes. And a retry with the same
   `Idempotency-Key` gets 409 `already_done`, and not the first reply, for `POST /members` and for a
   report that fills 10,000 bundles. Neither is done twice.

### What I tried
All of it was on the built server.
- **A model of my own:** 40,000 drawn writes, with retries and kills, and with nested prefixes,
  exceptions, ties, retired destinations and new weights. Statuses, labels, lookups, moves, paged
  lists and the balance all matched.
- **The plan:** 300 sacks for 1 to 9 destinations, sorted to the end on tables of 2 to 5 piles. Each
  took as little handling as the best of all layouts that keep a pile for unexpected cards.
- **Callers:** a stranger on every route, a volunteer on the manager's, a removed member, reused
  keys, odd names, numbers and cursors, and a handover through three managers.
- **Races:** claims against a withdrawal or a removal, reports against a release, and shipments
  against a recount. Also 15 kills while six callers wrote and retried. No write was lost or
  doubled.
- **The data folder:** one from 2bb8c35 opens. A folder in use is refused, and so is a journal
  that's altered, missing, or cut short after a clean stop. One that's cut short after a kill opens
  without the writes that were cut off, and the log only mentions a torn line.
- **The largest sizes:** 500 destinations with 20,000 prefixes and exceptions, tables of 2 to 1,000
  piles, reports that fill 10,000 bundles, and new weights for 60,000 open ones. None of those
  requests took over 0.3 s. Holding 380 such claims took 1 GB of memory.
- README.md's `api` commands give what their comments say.

## 2027-01-09, of 105c662

A second review of the same code, which looked where the first didn't. One rare bug, in the data
folder. I found no wrong count or wrong pile. The bug and the questions above are still open.

### Bug: writes are accepted and lost if a backup overwrites the live folder just after a write
- **Input:** with the server running, enter a sack, and run `cp -a data bak`. Enter a second sack,
  and within a few milliseconds of its reply, copy the files in `bak` over those in `data`. Wait
  half a second, and enter more sacks. Then stop the server, and start it again.
- **Right answer:** those sacks are refused, since they can't be kept. If the copy comes 50 ms
  later, they get 503, the log says `another program overwrote the log file`, and the restart opens
  the backup.
- **What it did:** every sack got 201 (60 of them, over 30 s), the log had no warning, and the
  server stopped with exit code 0. The restart was refused with `the journal is damaged`, so the
  accepted sacks were lost.
- **How likely:** not very, since it takes a restore without stopping the server, and close timing.
  I saw it 8 times in 8 when the Python script that sent the sack did the copying (`shutil.copy`),
  and 2 times in 5 when it ran `cp`. I never saw it with `curl` and then `cp`, or while another
  caller kept writing.

### For the owner to decide
I saw each of these. An owner could have wanted them, but they could hurt.
1. **Should a report have to name the scheme that it was sorted by?** ana claims a sack of 1,000,
   gets DARC on pile 1 and ARI on pile 2, and sorts it. maja releases the claim, and raises ARI's
   volume above DARC's. ana's report gets 409, so she claims the box again, and sends the same
   `[600,400,0]`. The new scheme has the two piles swapped, and she didn't reread it. So she's told
   to put 600 German cards in Italy's bundle, and no difference is recorded.
2. **Should README.md say that a retry is only safe for a day?** It gives no limit. A sack that was
   sent again with the same `Idempotency-Key` after 23 hours was still box 1, but after 25 hours it
   became box 2, and was received twice.
3. **Should a volume of 0 count for less?** It's planned as 1, so the unit does matter, though
   NOTES.md also says that only proportions do. With DARC 60, ARI 30, REF 10 and 150 others at 0, a
   table of 4 finishes only DARC. ARI and REF, with 40% of the cards, are sorted again. With 60,000,
   30,000 and 10,000, all three are finished at once.
4. **Should `days=0` list every open bundle that has cards?** One that was started while the clock
   was a year ahead isn't due even then, 100 days after the clock was put right. Its `started` can't
   be corrected, though it can still be mailed.
5. **Should an upgrade correct an open bundle's weights?** README.md names this gap. In a folder
   from 2a2c350, a recount had reopened a bundle at 2,000 g, after its destination was lowered to
   500 g. It's still open today at 1,980 g, and takes cards from the next pile.
6. **Should README.md say how to restore a backup?** It only says to take one. If one that was taken
   from a running server is copied over a stopped server's files, the folder is refused as `cut
   short`. The message gives the remedy.

### What I tried
All of it was on the built server, but for the clock, which I moved in tests that I didn't commit.
- **The plan at a club's sizes and beyond:** 175 sacks for 10 to 500 destinations, with even, skewed
  and tied volumes, sorted to the end on tables of 2 to 501 piles, or of a new size for each box.
  Every card reached its own bundle, and ties went by code. With one size of table, the handling
  equalled that of my own search, which also finishes busier destinations no later.
- **Odd text:** Slovenian names and passwords in both Unicode forms, control characters, repeated
  JSON fields, counts such as `1.000` and `1e3`, `Ø` in a call sign, and empty or repeated filters.
- **Upgrading and going back:** folders from 2a2c350, 595f1bb and e8bc335, each left by a kill with
  a box claimed. Each opens as it was, and keeps its retries. The older build refuses one that has a
  shipment and a withdrawal, and leaves its data as it was.
- **A folder in use:** if it's deleted, moved, replaced or emptied, writes get 503 within a second,
  though some may be accepted until then, and `/healthz` still says 200. A second server that
  reaches it through a link is refused. All of 25 copies that were taken under load opened, with
  every earlier write.
- **No room:** at a limit on the file's size, writes get 507, none is lost, and they go on when it's
  lifted. With 256 MB of memory, the 73rd of the largest claims gets 507. Reports, releases, logins,
  a removal and a restart still work.
- **Load and age:** 60 of the largest claims at once (2.3 s), 40 at once by one member (20 accepted),
  a million bundles (`/balance` in 0.07 s, a restart in 2 s), and a claim that's 400 days old.
- **Handovers:** among 453 members, and with a refused password, which doesn't use up the name.
