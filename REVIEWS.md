# Reviews

## 2027-01-09, of 60d20ae

One small bug, in the log. I found no wrong count, wrong pile, lost write or way round the access
rules.

### Bug: an ordinary restart warns that the manager isn't there
- **Input:** on a new data folder, run README.md's command,
  `MANAGER_NAME=maja MANAGER_PASSWORD='a long password' tmp/main`. Stop it, and run it again.
- **Right answer:** no warning, since maja is a working manager. NOTES.md gives a warning for when a
  volunteer has the name, so that no manager is added. The build of 2bb8c35, from before managers
  could be removed, restarts without one.
- **What it did:** every restart logs `WARNING: no working admin has the admin's name. A member has
  it or once had it, so it isn't added again. To add an admin, give a new name`. Yet maja logs in,
  and can call a manager's routes. The same goes for a later manager's name.
- **Harm:** no data is touched. But a handover that failed (`MANAGER_NAME=ana`, a volunteer) logs
  just the same line, so the log can't tell the two apart. An operator who follows its advice adds a
  needless manager, who can remove maja, and whom she can't remove.

### For the owner to decide
I saw each of these. The first four are as README.md or NOTES.md says, but could hurt.
1. **Should a report that's far from the box's count be confirmed first?** It's accepted, is final,
   and its reply doesn't mention the difference.
   - A sack of 500 that was entered as 5,000, and sorted before anyone noticed, leaves 4,500
     `missing` for good. Its withdrawal gets 409. So does that of a sack reported as all 0, which is
     the open question in NOTES.md.
   - A pile of 100 that was typed as 10,000 closed 15 bundles, and all were listed as due. Each
     needs a recount of its own.
   - A pile that's typed as 0 stays `missing`. Entering its cards as a new sack counts them twice in
     `received`.
2. **Should a recount have to give `expected`?** A bundle had 300 cards, 40 more joined, and a
   recount of `{"cards":298}` recorded 42 as missing.
3. **Should a volunteer be told that their scheme is out of date?** After a claim, I gave `S51AB` to
   DARC as an exception. `/lookup` then said DARC, while the box's lookup still gave ZRS's pile,
   which is mailed without another sort. Releasing the claim is the only remedy.
4. **Should a write-off be reversible?** A requeue of a box that was written off gets 409, so its
   cards can only come back as a new sack.
5. **Should the documents give these two limits?** A member's name of 65 letters gets 400
   `bad_name`, though NOTES.md says that "a name" has up to 200 bytes. And a retry with the same
   `Idempotency-Key` gets 409 `already_done`, and not the first reply, for `POST /members` and for a
   report that fills 10,000 bundles. Neither is done twice.

### What I tried
All of it was on the built server.
- **A model of my own:** 40,000 drawn writes, with retries and kills, and with nested prefixes,
  exceptions, ties, retired destinations and new weights. Statuses, labels, lookups, moves, paged
  lists and the balance all matched.
- **The plan:** 300 sacks for 1 to 9 destinations, sorted to the end on tables of 2 to 5 piles. Each
  took as little handling as the best of all layouts that keep a pile for unexpected cards.
- **Callers:** a stranger on every route, a volunteer on the manager's, a removed member, reused
  keys, odd names, numbers and cursors, and a handover through three managers.
- **Races:** claims against a withdrawal or a removal, reports against a release, and shipments
  against a recount. Also 15 kills while six callers wrote and retried. No write was lost or
  doubled.
- **The data folder:** one from 2bb8c35 opens. A folder in use is refused, and so is a journal
  that's altered, missing, or cut short after a clean stop. One that's cut short after a kill opens
  without the writes that were cut off, and the log only mentions a torn line.
- **The largest sizes:** 500 destinations with 20,000 prefixes and exceptions, tables of 2 to 1,000
  piles, reports that fill 10,000 bundles, and new weights for 60,000 open ones. None of those
  requests took over 0.3 s. Holding 380 such claims took 1 GB of memory.
- README.md's `api` commands give what their comments say.
