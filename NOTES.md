# Notes

## Rules that must always hold
1. A fix that we already have is never presented as new, however it reached our branch.
2. We're told of everything that we'd gain or lose in the modules that we use.
3. A change that came and went between our two releases is left out, unless it left a required
   action, and then we're told of that action.
4. An entry only counts as acknowledged if one of our administrators acknowledged exactly what it
   now says. Changing the target keeps the acknowledgments of identical entries, and no others.
5. A question reaches the clients who face that change, and no other client.
6. No other client can see or change our releases, modules or acknowledgments, or learn that a
   question is ours.
7. Only engineers change the record of releases and changes, or answer a question.
8. If our target has a change and we're given an action that its reversal left, we're also given the
   change's own action, if it has one, after that.
9. What we're shown for a target, in a preview or in its counts, is exactly what we'd get by choosing
   it then.
10. Looking at targets changes nothing: not our target, our acknowledgments or the questions that
    reach us.
11. The upgrade that a question names is the one that its client had saved when it was asked, whatever
    happens afterwards.
12. Questions and answers that were saved before questions named an upgrade are all still there.
13. A dismissed engineer can't see or change any client, unless they're appointed again afterwards.
14. A read that takes a query never ignores a name in it.
15. If the service starts with `OWNER_NAME` set, that account is an owner.

## Other rules
- A release has what the release that it follows had, apart from its own records. Names and dates
  mean nothing, and branches don't merge: a merge is recorded as copies.
- A release goes on the end of its branch, or starts a new one. It can be removed until a release,
  a record or a client names it.
- A change has at most one record for each release. `shipped` and `copied` count alike, so a copy may
  be recorded before its original. An edit that leaves a reversal with nothing to reverse gets 409.
- Changes aren't deleted. One that has no records is in nobody's notes.
- A post with no modules concerns every client. Lost features are listed as lost fixes are.
- Any release may be the target, even the installed one or an earlier one.
- The engineer who records a reversal says what action it leaves, or gives an explicit null. That
  action is required of everyone who upgrades through it, even if they never had the change, or
  already met a similar reversal on their own branch.
- A change's own action is asked of those who gain the change, and of those who have it in both
  releases if a reversal on the way left an action. It comes once, and last, and names the release
  since which the target has had the change without a break. It's never asked if the target lacks it.
- An entry's actions are in release order.
- An acknowledgment covers all of an entry's actions, for the whole client. An entry with no actions
  can't be acknowledged. Acknowledging again keeps the first name and time.
- Entries are identical if everything that they show is, including their releases. So moving the
  target from a branch that has a copy to one that has the original asks for a new acknowledgment, and
  so does an engineer's edit of anything in the entry, even a typo.
- Changing the installed release or the modules treats acknowledgments as changing the target does.
  Those that are dropped don't come back. One that an engineer's edit voided counts again if the
  entry goes back to exactly what was acknowledged.
- Saving an upgrade exactly as it is, with its modules in the same order, drops no acknowledgment.
- Changes of one client's upgrade that overlap are saved one after another. With thousands of very
  large acknowledged entries, one that hasn't had its turn in 30 s gets 503, and can be sent again.
- A preview only shows an entry as acknowledged if it's acknowledged now, and is identical under both
  targets. One that an edit voided isn't, even in a preview that has the very version that was read.
- A lost entry is `missing` unless a release on the way reverses it. The way is the target and its
  ancestors, less the installed release and its ancestors.
- An unknown `target`, `branch` or `has` gets 400, but only for a caller who may read the notes. An
  empty one counts as left out. A branch is known while it has a release. A query that can't be read
  at all, or has an unknown name, gets 400 whether or not the client exists or the caller may see it.
  Only a 401, or the 403 of an engineers' route, comes sooner.
- The first unknown name in a query is the one that's refused, even if a value is wrong too.
- A client faces a change while it has an entry for it, of any status, under its saved target. It can
  only acknowledge or ask about those, and always sees its own questions. Engineers see who asked, and
  other clients never do (rule 6).
- Below `/clients/:client`, only that client's own questions show an `upgrade` or match `?upgrade_to=`,
  even for an engineer, who sees those lists as the client does. `GET /questions` has every upgrade.
- An `upgrade_to` that couldn't be a release's name gives an empty list, as an unknown one does.
- An `Idempotency-Key` lasts 24 hours from its first use. A repeat in that time gets the first reply as it
  was sent, even by an earlier version, or else 409 `already_done`, as after its sender is dismissed from
  any client or as an engineer. A later one is done again.
- A client's administrators may name any releases and modules, whatever the client really has.
- An engineer may be a client's administrator, and may appoint themselves. The list of administrators
  and each acknowledgment show who acted.
- An earlier owner whom a later one appoints as an engineer stops being an owner. That's no dismissal,
  so they keep their clients.
- An engineer's role and places end in one write, unless they have over 10,000 places. Some of those go
  first, so a dismissal that's cut short may leave an engineer with fewer, and can be sent again.
- Clients see the newest question first, and engineers the oldest. A new answer replaces the last.
- A page is never empty while it has a `next`, however far a list has to search to fill it.
- Anyone may sign up, but sees nothing until they're appointed by their account's id. Sign-ups are
  limited for each address (README.md), and not in total. Accounts can't be removed or given a new
  password, so a lost one is dismissed and replaced.
- An empty `OWNER_NAME` counts as unset. It finds an account as signing in does, whatever its case.
- An owner can't dismiss themselves or a later owner.
- Names of releases, branches and modules are up to 64 of `a-z 0-9 . - _`. A title or a client's name
  may have 200 bytes, a post's body 10,000, an action 2,000, and a question or an answer 4,000.
- The service holds 1,000 modules, 10,000 releases and 50,000 changes, and answers 507 past those. A
  change may have 100 records, and a client 1,000 administrators and 10,000 questions (409).
