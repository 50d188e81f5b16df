# Notes

## Open questions
1. **When does a reversed change "leave" a required action?** The spec doesn't say who decides.
   Here the engineer who records the reversal does, by writing the action that it leaves. The
   change's own action is only asked of clients who gain the change. So that nothing is dropped by
   oversight, every reversal has to give an action or an explicit null.
2. **How identical is "identical"?** Here it's everything that the entry shows, including the release
   that brings the change. So moving the target from a branch that has a copy to one that has the
   original asks for a new acknowledgment, and so does an engineer's edit, even of a typo.
3. **May a client know who else asked?** Here it may not. It sees the question and its answer.

## Rules that must always hold
1. A fix that we already have is never presented as new, however it reached our branch.
2. We're told of everything that we'd gain or lose in the modules that we use.
3. A change that came and went between our two releases is left out, unless it left a required
   action, and then we're told of that action.
4. An entry only counts as acknowledged if one of our administrators acknowledged exactly what it
   now says. Changing the target keeps the acknowledgments of identical entries, and no others.
5. A question reaches the clients who face that change, and no other client.
6. No other client can see or change our releases, modules or acknowledgments, or learn that a
   question is ours.
7. Only engineers change the record of releases and changes.
