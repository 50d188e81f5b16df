# Reviews

## 2027-01-09, at 49ec14c

**No bug found.** All of this was tried on the built program:
- 200 random runs of 500 steps, against a model written for this review. They had three clients, trees
  of releases, copies, reversals, edits, acknowledgments and about 490 kills. Notes, previews, counts
  and all three lists of questions agreed with it, with their filters and paging.
- Strangers, other clients, a dismissed administrator, and a replaced owner. Misspelled, repeated and
  null fields, blank and odd text, and odd values of `?upgrade_to=`. README.md's example.
- Eight copies of one request at once. Choosing a release while it's removed. Asking and acknowledging
  during two changes of upgrade. Kills during writes, which lost no question that had got its 201.
- Data that the previous build wrote, going back to that build, a second server on the same data, and
  data behind a link.
- A journal cut short. After a clean stop the server refuses it. After a kill it takes the cut for a
  torn write, logs that, and starts with what's left. That's the store's way of starting.
- 10,000 releases with 64-byte names, 50,000 acknowledged changes, and the quota of questions. No request
  sent alone took over 2 s. While one client asked for 200 pages of targets at once, another's notes
  took 0.02 s.

Not tried: the scripts in slow/, and anything that needs the clock moved.

### For the owner to decide
None of these breaks a rule as it's written, but each could hurt a user.

1. **Other clients can't tell which upgrade a question meant** (the open question in NOTES.md). Acme
   and Bolt both go from 1.1 to 2.0, and Acme asks about a lost fix. Bolt sees the question with a null
   `upgrade`, and its `?upgrade_to=2.0` is empty. So Bolt may take an answer that was meant for another
   target as its own, or filter out one that it needs. Showing the upgrade would break rule 6.
2. **Withdrawing a question takes the engineer's answer from everyone.** Acme asks, an engineer answers
   "back up first", and Bolt reads that. Acme then deletes its question, and the answer is gone for Bolt
   and for engineers too. Should an answered question stay?
3. **A repeated write isn't always recognized, or given its first reply.** Ann asks for Acme with an
   `Idempotency-Key`, and is then dismissed from Bolt. Her retry for Acme gets 409 `already_done`, though
   nothing is done twice. And `stet doc IDEMPOTENCY` says that a key lasts a day, so a later retry would
   post the change or question again (not tried). README.md and NOTES.md mention neither.
4. **A removed release's name can be used again.** Acme asks about an upgrade to 3.0, which follows 2.2.
   That release is removed, and a new 3.0 follows 1.1. `?upgrade_to=3.0` still gives the question, and
   nothing shows that it meant another release.
5. **One client can bury the others' questions.** Each may ask 10,000, which come first in the list of
   every client who faces those changes, and engineers can only take them down one at a time. With five
   such clients and the largest change, another's `?upgrade_to=` took 1.8 s.

The owner has already accepted that any client can come to read any question, and that sign-up is open.
The 601st sign-up from one address got 429, as README.md says.

## 2027-01-09, at 9e282e8

**No bug found.** This review looked where the one above didn't. On the built program:
- Every script in slow/, at every size. All passed, in about the times that README.md gives or less.
- Reading targets, searching a preview and changing the target, with 10,000 releases and 49,900
  acknowledgments, while 16 other callers read or wrote. None was refused, or took a second. Nine
  overlapping changes of target under three repeated keys, which kept every acknowledgment.
- 18 kills and 6 clean stops, timed to fall while the store rewrote its files, during 114,000 edits. No
  edit or question that had got its reply was lost.
- Memory filled to `STET_MEMORY`, and a restart then. Writes that add data got 507, and reads, sign-in
  and a dismissal worked. One client's 100,000 idempotency keys didn't stop another's write.
- 13,500 requests with altered cursors, or those of another list or person. None showed a hidden row.
- Other content types, bodies that aren't objects, deep nesting, and odd paths and methods. Pages of
  entries made of control characters. Sixteen posts at once with 99 reversals, each 9,890 releases deep.
- An `OWNER_NAME` that a stranger had signed up with, which gave them nothing. A sign-out and a kill.

In simulated scenes, which aren't committed: the clock moved ten years on and 400 days back, a full disk
during a change of target, and power cuts. Nothing was lost, and newer ids still sorted last. A session
had ended after 30 days, and also once the clock went back, and signing in again worked.

### For the owner to decide
These follow on from the five above, and none breaks a rule as it's written.

6. **Actions of different changes can be listed in the wrong order to do them** (NOTES.md has entries in
   the order of posting). An engineer posts "Drop the old column" for 2.2, and later "Copy the old column"
   for 2.1. A client going to 2.2 gets the drop first. Each action names its release, but README.md
   doesn't warn against working down the list. Should the notes be in release order?
7. **A dismissed engineer keeps the clients that they appointed themselves to.** Eve appoints herself to
   Acme, and the owner dismisses her as an engineer. She can still change Acme's modules, which drops its
   acknowledgments for good. To find such places, the owner has to read every client's administrators.
8. **A retry after a day is done again** (point 3, now tried in a scene). Acme moves to 2.1 with an
   `Idempotency-Key`, then moves to 2.2, and acknowledges an entry there. After 23 hours, a retry of the
   first move changes nothing. After 25, it moves Acme back to 2.1, and drops that acknowledgment. A
   question is likewise asked twice. README.md says "only done once", with no time limit.
9. **A misspelled name in a query is ignored,** though one in a body gets 400. With `?nothing-missing=true`,
   `/targets` also lists the releases that lose a fix. `/notes/:change?traget=2.1` gives the entry for
   the saved target, and that reply doesn't name its target.
10. **A new `OWNER_PASSWORD` does nothing.** After a restart with one, the old password still works, and
    the new one gets 401. NOTES.md says to use a new `OWNER_NAME`, but README.md doesn't. The log's
    warning is the one that every restart gives, as it is when the new name turns out to be taken.

## What the owner decided
Points 2, 4 and 5 stay as they are, and so does 1: other clients may not see a question's upgrade. Points
7, 9 and 10 were fixed. For 3, 6 and 8 the behavior stays, and README.md now warns of it.
