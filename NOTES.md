# Notes

## Rules that must always hold
1. A fix that we already have is never presented as new, however it reached our branch.
2. We're told of everything that we'd gain or lose in the modules that we use.
3. A change that came and went between our two releases is left out, unless it left a required
   action, and then we're told of that action.
4. An entry only counts as acknowledged if one of our administrators acknowledged exactly what it
   now says. Changing our target, our installed release or our modules keeps the acknowledgments of
   identical entries, and drops the others for good.
5. A question reaches the clients who face that change, and no other client. We face a change while we
   have an entry for it, of any status, under our saved target. We always see our own questions.
6. No other client can see or change our releases, modules or acknowledgments, or learn that a
   question is ours.
7. Only engineers change the record of releases and changes, or answer a question.
8. We're given a change's own action if we gain the change, or if we have it in both releases and a
   reversal on the way left an action, and never if our target lacks it. It comes once, after every
   action that a reversal left, and names the release since which our target has had the change without
   a break.
9. What we're shown for a target, in a preview or in its counts, is exactly what we'd get by choosing
   it then.
10. Looking at targets changes nothing: not our target, our acknowledgments or the questions that
    reach us.
11. The upgrade that a question names is the one that its client had saved when it was asked, whatever
    happens afterwards.
12. A dismissed engineer can't see or change any client, unless they're appointed again afterwards.
13. A read that takes a query never ignores a name in it.
14. If the service starts with `OWNER_NAME` set, that account is an owner.

## Other rules
Releases and changes:
- A release has what the release that it follows had, apart from its own records. Names and dates
  mean nothing, and branches don't merge: a merge is recorded as copies.
- A release goes on the end of its branch, or starts a new one. It can be removed until a release,
  a record or a client names it.
- A change has at most one record for each release. `shipped` and `copied` count alike, so a copy may
  be recorded before its original. An edit that leaves a reversal with nothing to reverse gets 409.
- Changes aren't deleted. One that has no records is in nobody's notes.
- A post with no modules concerns every client. Lost features are listed as lost fixes are.
- The engineer who records a reversal says what action it leaves, or gives an explicit null. That
  action is required of everyone who upgrades through it, even if they never had the change, or
  already met a similar reversal on their own branch.

Targets and acknowledgments:
- Any release may be the target, even the installed one or an earlier one. The way to it is the target
  and its ancestors, less the installed release and its ancestors.
- An acknowledgment covers all of an entry's actions, for the whole client. An entry with no actions
  can't be acknowledged. Acknowledging again keeps the first name and time.
- Entries are identical if everything that they show is, including their releases. So moving the
  target from a branch that has a copy to one that has the original asks for a new acknowledgment, and
  so does an engineer's edit of anything in the entry, even a typo.
- An acknowledgment that an edit voided counts again if the entry goes back to exactly what was
  acknowledged. Until then no preview shows it, even one that has the very version that was read.
- Changes of one client's upgrade that overlap are saved one after another. With thousands of very
  large acknowledged entries, one that hasn't had its turn in 30 s gets 503, and can be sent again.

Lists and queries:
- An unknown `target`, `branch` or `has` gets 400, but only for a caller who may read the notes. An
  empty one counts as left out. A branch is known while it has a release.
- A query that can't be read at all, or has an unknown name, gets 400 whether or not the client exists
  or the caller may see it. Only a 401, or the 403 of an engineers' route, comes sooner. The first
  unknown name is the one that's refused, even if a value is wrong too.
- A page is never empty while it has a `next`, however far a list has to search to fill it.

Questions:
- A client can only acknowledge or ask about the changes that it faces. Engineers see who asked.
- Clients see the newest question first, and engineers the oldest. A new answer replaces the last.

People:
- The list of administrators and each acknowledgment show who acted, even if that's an engineer.
- An owner can't dismiss themselves or a later owner. An earlier owner whom a later one appoints as an
  engineer stops being an owner. That's no dismissal, so they keep their clients.
- An engineer's role and places end in one write, unless they have over 10,000 places. Some of those go
  first, so a dismissal that's cut short may leave an engineer with fewer, and can be sent again.
- An empty `OWNER_NAME` counts as unset. It finds an account as signing in does, whatever its case.

Limits:
- Names of releases, branches and modules are up to 64 of `a-z 0-9 . - _`. A title or a client's name
  may have 200 bytes, a post's body 10,000, an action 2,000, and a question or an answer 4,000.
- A change may have 100 records, and a client 1,000 administrators and 10,000 questions (409).
