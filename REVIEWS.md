# Reviews

## 2027-01-09, at 49ec14c

**No bug found.** All of this was tried on the built program:
- 200 random runs of 500 steps, against a model written for this review. They had three clients, trees
  of releases, copies, reversals, edits, acknowledgments and about 490 kills. Notes, previews, counts
  and all three lists of questions agreed with it, with their filters and paging.
- Strangers, other clients, a dismissed administrator, and a replaced owner. Misspelled, repeated and
  null fields, blank and odd text, and odd values of `?upgrade_to=`. README.md's example.
- Eight copies of one request at once. Choosing a release while it's removed. Asking and acknowledging
  during two changes of upgrade. Kills during writes, which lost no question that had got its 201.
- Data that the previous build wrote, going back to that build, a second server on the same data, and
  data behind a link.
- A journal cut short. After a clean stop the server refuses it. After a kill it takes the cut for a
  torn write, logs that, and starts with what's left. That's the store's way of starting.
- 10,000 releases with 64-byte names, 50,000 acknowledged changes, and the quota of questions. No request
  sent alone took over 2 s. While one client asked for 200 pages of targets at once, another's notes
  took 0.02 s.

Not tried: the scripts in slow/, and anything that needs the clock moved.

### For the owner to decide
None of these breaks a rule as it's written, but each could hurt a user.

1. **Other clients can't tell which upgrade a question meant** (the open question in NOTES.md). Acme
   and Bolt both go from 1.1 to 2.0, and Acme asks about a lost fix. Bolt sees the question with a null
   `upgrade`, and its `?upgrade_to=2.0` is empty. So Bolt may take an answer that was meant for another
   target as its own, or filter out one that it needs. Showing the upgrade would break rule 6.
2. **Withdrawing a question takes the engineer's answer from everyone.** Acme asks, an engineer answers
   "back up first", and Bolt reads that. Acme then deletes its question, and the answer is gone for Bolt
   and for engineers too. Should an answered question stay?
3. **A repeated write isn't always recognized, or given its first reply.** Ann asks for Acme with an
   `Idempotency-Key`, and is then dismissed from Bolt. Her retry for Acme gets 409 `already_done`, though
   nothing is done twice. And `stet doc IDEMPOTENCY` says that a key lasts a day, so a later retry would
   post the change or question again (not tried). README.md and NOTES.md mention neither.
4. **A removed release's name can be used again.** Acme asks about an upgrade to 3.0, which follows 2.2.
   That release is removed, and a new 3.0 follows 1.1. `?upgrade_to=3.0` still gives the question, and
   nothing shows that it meant another release.
5. **One client can bury the others' questions.** Each may ask 10,000, which come first in the list of
   every client who faces those changes, and engineers can only take them down one at a time. With five
   such clients and the largest change, another's `?upgrade_to=` took 1.8 s.

The owner has already accepted that any client can come to read any question, and that sign-up is open.
The 601st sign-up from one address got 429, as README.md says.
