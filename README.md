# Release Notes for Your Upgrade

An HTTP service that assembles engineers' change posts into notes for each client's own upgrade.
Engineers record where each change was shipped, copied or reversed. A client's administrators compare
targets and choose one, read what they'd gain and lose in the modules they use, acknowledge required
actions, and ask questions that reach other clients facing the same change.

## Running it

    stet build
    OWNER_NAME=owner OWNER_PASSWORD='a long password' tmp/main

It listens on `HOST`:`PORT` (127.0.0.1:8080), and keeps its data in the folder `DATA` (data/). The
owner is the first engineer, and appoints the others. In another shell:

```sh
api() { curl -s -X "$2" "127.0.0.1:8080$3" -H "Authorization: Bearer $1" --json "$4"; echo; }
field() { python3 -c "import json, sys; print(json.load(sys.stdin)['$1'])"; }

# A fix is shipped in 2.1, and copied to 1.1.
owner=$(curl -s 127.0.0.1:8080/login --json '{"name":"owner","password":"a long password"}' | field token)
api $owner POST /modules '{"name":"payroll","title":"Payroll"}'
api $owner POST /releases '{"name":"1.0","branch":"1.x"}'
api $owner POST /releases '{"name":"1.1","branch":"1.x","follows":"1.0"}'
api $owner POST /releases '{"name":"2.0","branch":"2.x","follows":"1.0"}'
api $owner POST /releases '{"name":"2.1","branch":"2.x","follows":"2.0"}'
change=$(api $owner POST /changes '{"title":"Round overtime correctly","kind":"fix",
  "modules":["payroll"],"action":"Recalculate open pay runs",
  "history":[{"release":"2.1","event":"shipped"},{"release":"1.1","event":"copied"}]}' | field id)

# Ann signs up, and is made an administrator of Acme.
ann=$(curl -s 127.0.0.1:8080/join --json '{"name":"ann","password":"her own password"}' | field token)
acme=/clients/$(api $owner POST /clients \
  '{"name":"Acme","installed":"1.1","target":"2.0","modules":["payroll"]}' | field id)
api $owner PUT $acme/administrators/$(api $ann GET /me | field id)

api $ann GET $acme/notes                    # Going from 1.1 to 2.0 loses the fix.

# She compares targets, which changes nothing, and then picks one.
api $ann GET $acme/targets                  # 1.0 and 2.0 each have 1 `missing`.
api $ann GET "$acme/targets?branch=2.x&nothing_missing=true"  # Only 2.1 is left.
api $ann GET "$acme/targets?has=$change"    # The fix is in 1.1 and 2.1.
api $ann GET "$acme/notes?target=2.1"       # From 1.1 to 2.1 there's nothing to say.
api $ann PATCH $acme '{"target":"2.1"}'

api $ann PATCH $acme '{"installed":"1.0"}'  # From 1.0 it's new, and has an action.
version=$(api $ann GET $acme/notes/$change | field version)
api $ann PUT $acme/notes/$change/acknowledgment "{\"version\":\"$version\"}"
api $ann POST $acme/notes/$change/questions '{"text":"Are closed pay runs affected?"}'
api $ann GET "$acme/questions?upgrade_to=2.1"  # That question names the upgrade from 1.0 to 2.1.
```

**Put nothing confidential in a question or its answer.** A client's administrators may name any
releases and modules, so any client could come to read either one.

**Sign-up is open, and the number of accounts has no limit.** One address may sign up 600 times an
hour: it can use all 600 at once, and gets one back every 6 s. Past that it gets 429. Accounts are never
removed, so enough sign-ups could in time fill the memory. An account sees nothing until it's appointed
by its id. It can't be given a new password, so a lost one is dismissed and replaced.

## Routes

Bodies are JSON, and a `?` marks a field that may be left out. A long list is `{items, next}`, and
takes `?limit=` (up to 100) and `?from=` the last page's `next`. An error is `{error, message}`.

**An `Idempotency-Key` header lasts 24 hours from its first use.** A write that repeats one in that time
isn't done again. It gets its first reply as that was sent, even by an earlier version. Or it may get 409
`already_done`, as after its sender is dismissed from any client or as an engineer. A
later repeat is done again, so it could undo whatever was saved in between.

A read that takes a query refuses any name that it doesn't take, even with an empty value. That's a 400
`unknown_name`, whose `field` is the name. Writes, and reads that take no query, ignore one.

| Who | Route | Body or query |
|-|-|-|
| Anyone | `POST /join`, `POST /login` | `name`, `password` |
| | `GET /healthz` | |
| Signed in | `GET /me`, `POST /logout`, `GET /clients` | |
| The owner | `PUT`, `DELETE /engineers/:id` | |
| Engineers | `GET /engineers` | |
| | `POST /modules` | `name`, `title` |
| | `POST /releases`, `DELETE /releases/:release` | `name`, `branch`, `follows` (but for the very first) |
| | `GET`, `POST /changes` | `title`, `kind` (`fix` or `feature`), `modules`, `body?`, `action?`, `history?` |
| | `GET`, `PATCH /changes/:id` | any of those but `history` |
| | `PUT`, `DELETE /changes/:id/history/:release` | `event` (`shipped`, `copied` or `reversed`), and for a reversal the `action` that it leaves, or null |
| | `POST /clients` | `name`, `installed`, `target`, `modules` |
| | `PUT`, `DELETE /clients/:client/administrators/:id` | |
| | `GET /questions`, `DELETE /questions/:id` | `?unanswered=true`, `?upgrade_to=` |
| | `PUT /questions/:id/answer` | `text` |
| Engineers and administrators | `GET /modules`, `GET /releases` | |
| | `GET /clients/:client`, and below it `/administrators`, `/notes` and `/notes/:change` | for `/notes`, `?status=` and `?unacknowledged=true`; for it and `/notes/:change`, `?target=` |
| | `GET /clients/:client/questions`, `GET /clients/:client/notes/:change/questions` | `?upgrade_to=` |
| | `GET /clients/:client/targets` | `?branch=`, `?has=`, `?nothing_missing=true` |
| The client's administrators | `PATCH /clients/:client` | any of `installed`, `target`, `modules` |
| | `PUT`, `DELETE /clients/:client/notes/:change/acknowledgment` | the entry's `version` |
| | `POST /clients/:client/notes/:change/questions`, `DELETE /clients/:client/questions/:id` | `text` |

Each entry in the notes has the post, the `actions` that this upgrade requires, whether they're
`acknowledged`, and one of these as its `status`:

| Status | Meaning | Its `release` |
|-|-|-|
| `new` | The target has the change, and the installed release doesn't | The one that brings it |
| `lost` | The installed release has it, and the target doesn't | The one that reversed it, or null if it never reached the target |
| `action_only` | Nothing is gained or lost, but a reversal on the way left an action | null |

The `actions` are those that reversals on the way left, and then the post's own if the target has the
change. So a client who keeps a fix that was reversed and shipped again may be told "Turn off rounding"
at 2.1, and then "Turn on rounding" at 2.2.

## The order of actions

**The notes aren't a checklist, so don't work down them.** Entries are in the order that they were
posted, and one entry can have actions at several releases. "Drop the old column" for 2.2 may be listed
before "Copy the old column" for 2.1.

**Do the actions in the order in which their releases lead to the target.** Each action names its
`release`, and each release names the one that it `follows`. Go by that, and not by their names or as
`/releases` lists them. The service knows no order within a release.

This prints all of a client's actions in that order, whether or not they're acknowledged. It takes an
administrator's token and the client's path, which here are those from "Running it":

```sh
python3 - "$ann" "$acme" <<'END'
import json, sys
from urllib.parse import urlencode
from urllib.request import Request, urlopen

token, client = sys.argv[1:]

def get(path):
    request = Request("http://127.0.0.1:8080" + path, headers={"Authorization": "Bearer " + token})
    return json.load(urlopen(request))

def every_item(path, **query):
    cursor = ""
    while cursor is not None:
        page = get(path + "?" + urlencode({**query, "from": cursor}))
        yield from page["items"]
        cursor = page["next"]

target = get(client)["target"]
follows = {release["name"]: release["follows"] for release in every_item("/releases")}

# Walk back from the target to the very first release.
steps_back, release = {}, target
while release is not None:
    steps_back[release] = len(steps_back)
    release = follows[release]

entries = every_item(client + "/notes", target=target)
actions = [action for entry in entries for action in entry["actions"]]
for action in sorted(actions, key=lambda action: -steps_back[action["release"]]):
    print(action["release"] + ": " + action["text"])
END
```

## Dismissing an engineer

`DELETE /engineers/:id` dismisses an engineer or an earlier owner, and ends all their places as a client's
administrator, whoever gave them. Their acknowledgments and questions stay, in their name, and they can
be appointed again. For someone who isn't an engineer it changes nothing.

**Other accounts that they appointed stay,** and one of those could be their own under another name. So
read each client's `/administrators`, and `/engineers` too if they were an owner.

Those whom an earlier version of the service dismissed still have their places. End each of those with
`DELETE /clients/:client/administrators/:id`.

## Picking a target

Changing the target drops some acknowledgments for good, so look first, as Ann does above.

1. Read `/targets`. It lists every release in the order of `/releases`, with its `release`, its `branch`
   and the counts below. Each page names the saved `installed` and `target`.
2. Narrow it. `?nothing_missing=true` keeps the releases that lose you nothing by accident, `?branch=`
   those of one branch, and `?has=` those that have the change with that id, whatever its modules.
   Filters may be combined, and change no count.
3. Read `/notes?target=RELEASE`, or one entry of it. That preview is exactly what the notes would be
   just after choosing that release, including which entries would still be acknowledged.
4. Choose it with `PATCH /clients/:client`. Until then, acknowledgments and questions go by the saved
   target.

| Count | What it counts in that release's preview |
|-|-|
| `new`, `lost`, `action_only` | The entries with that status |
| `missing` | The `lost` entries that no release on the way reverses, so that nobody meant you to lose them |
| `actions` | All the entries' actions |
| `unacknowledged` | The entries that have actions, and wouldn't be acknowledged |
| `dropped` | The changes that are acknowledged now and wouldn't be, including those that would have no entry |

## Which upgrade a question was about

Each question has its client's saved releases, as they were at the moment of asking:

    "upgrade": {"installed": "1.1", "target": "2.0"}

The asker doesn't send that, and nothing edits it, even if one of those releases is removed. It's null
for a question that was asked before the service kept it. **It's also null in other clients' lists,**
since a client's releases are private. Engineers see a client's lists as it does, and see every client's
upgrades in `GET /questions`.

All three lists take `?upgrade_to=RELEASE`, which keeps the questions whose `upgrade` has exactly that
target. A null never matches, so a client only finds its own questions this way. A name that no question
has gives an empty list, and an empty name counts as left out. It combines with `?unanswered=true`, and
keeps the order and paging.

Once a question has been saved with an upgrade, earlier versions of the service refuse that data.

## Replacing an owner

**A start never changes a password.** If `OWNER_NAME` names an owner, the service starts, and logs that
`OWNER_PASSWORD` was ignored. If it names any other account, or the new owner can't be added, the service
says why, and exits with a failure without serving. Without `OWNER_NAME`, it adds nobody.

So if an owner's password is lost or has leaked:

1. Restart the service with an `OWNER_NAME` that no account has, and a new `OWNER_PASSWORD`.
2. Log in as that new owner, and find the earlier one's id in `GET /engineers`.
3. Send `DELETE /engineers/:id`. **Until then, the earlier owner has all their rights.**
4. Look over the other engineers and each client's administrators, since those whom they appointed stay.
5. Keep the new name for later starts, or leave `OWNER_NAME` unset. The dismissed owner's name now fails.

## What's proved, and what isn't

The numbers are those of the rules in NOTES.md. The proofs cover calls that don't panic, and they
trust the store and sign-in.

**Proved of each entry and each question that a client is shown,** for any releases and history:
- An entry is worked out from that client's own installed release, target and modules, and from the
  releases that those two descend from.
- In the client's modules, a change is `new` exactly when the target has it and the installed release
  doesn't, and `lost` exactly the other way round. Any other change is left out, unless a reversal on
  the way left an action (1 to 3).
- An entry shows the post as it was written, and the right `release`. Its actions are those that were
  left on the way and, if the target has the change, the post's own, in release order, and no others
  (2, 3).
- That own action comes once, and last, after every action that a reversal left. It names the release
  since which the target has had the change without a break (8).
- An entry shows as acknowledged exactly when the client has acknowledged its present `version`. Two
  different entries only have the same version if SHA-256 collides (4).
- The check before an acknowledgment passes exactly when the entry has an action, and the version that
  was sent is its present one (4).
- A question is shown exactly when it's the client's own, or the client faces its change (5).
- A client's own question shows the upgrade that was saved with it, and any other shows null.
  `?upgrade_to=` keeps exactly the client's own questions that name that target (6, 11).
- Only a client's administrators and the engineers can read its upgrade, its entries and its lists of
  questions (6).
- When a client changes its upgrade or acknowledgments, nobody but those people sees a difference in
  any upgrade, entry, question or refusal (6).
- Another client's question looks the same whoever asked it, and whatever upgrade they had, with or
  without a filter (6).

**Proved of each entry in a preview:**
- It's the very entry, with the same version and acknowledgment, that the client would get just after
  saving that target. It's left out, or kept by a filter, exactly when that one would be (9).
- It's open to the same people as the notes, and refused to them only for an unknown target, or if
  there's no entry. Other clients' upgrades and acknowledgments make no difference to it (6).

These proofs stop at one entry or one question. It's only tested that a list's pages leave none out,
and that each route uses the caller, client, version and filters of its request, and sends the result.

**Proved of the list of targets:** it's open to the same people as the notes, and refused to them
only for an unknown change, or a branch that wasn't found (6). **Finding a branch, the filters and the
counts are only tested** (9). Just two steps of the counting are proved:
- It knows exactly which entries are acknowledged now.
- Given a change's records in the target and the releases before it, earliest first, it finds the same
  status and number of actions as the notes do. Finding those records is only tested.

The compiler checks that neither a preview nor the list saves anything (10).

**Proved of every write,** including any route that's added later:
- A change of upgrade keeps the acknowledgments of identical entries, and removes the client's others.
  A new acknowledgment is of the entry as it then reads, and names the administrator who gave it (4).
- A new question is about a change that its client faces, names the person who asked, and has no
  answer. Only its answer is ever edited, and only by an engineer (5, 7).
- A new question names the installed release and target that its client has saved. No later write
  changes those, or gives any to a question that has none (11).
- A client is only given releases that exist.
- Only a client's administrators change its upgrade and acknowledgments, or ask in its name. Only
  they and engineers remove its questions (6).
- Only engineers add clients, appoint or dismiss administrators, or change the record of modules,
  releases and changes (7). An engineer may appoint themselves, and then act for that client.
- A release comes after the one that it follows, and is never edited. A change is never removed.

The last three are also checked on every write.

**Proved of the code that saves an upgrade:**
- Saving the same one again, with its modules in the same order, drops no acknowledgment.
- At most 100 entries are compared while other writes wait. If more are left to compare, the request
  does that first and tries again, and it's only tested that it then succeeds. How long other writes
  wait isn't proved: that grows with the client's acknowledgments (see "At the limits").

**Proved of the last step of an engineer's dismissal:** it removes all their places, and nobody else's
(12). If they have over 10,000, earlier steps remove some, and those are only tested.

**Only checked on every write:** one that dismisses an engineer leaves them no client (12); a release
that's in use stays; each of a change's records is for a different, known release; every reversal
reverses something; and the quota of questions.

**Only tested:** that a valid write is accepted, and saves what was sent; sign-in, the limit on
sign-ups, and that only the owner appoints engineers; replacing the owner, and which starts are refused
(14); repeated writes; what engineers are shown of questions, and their filters; and races, crashes and
disk faults.
- test/old_questions.py opens a store that was saved before questions named an upgrade.
- src/queries.tests sends every read each name that any of them takes, and some misspellings (13).
- test/readme.py runs this page's examples, and checks the order of actions on generated upgrades.
- src/model.tests compares the whole server with a plain model of two clients and two changes, with
  modules, edits, acknowledgments, questions, previews, targets and paging.
- src/counts.tests compares each target's counts with what choosing it gives, on generated trees.
- src/privacy.tests runs the server twice, with one client's upgrade, acknowledgment or question
  different, or a question's asker or upgrade. Another client has to be sent the same bytes by every
  route. Nothing checks how long a reply takes.
- src/main.tests has each client try every route on the other's data. One of its two runs lets
  questions be shared and leaves out the owner's two routes. The other covers those, and leaves out
  the route that changes an upgrade, and lets `?has=` name any change.

## At the limits

slow/largest.py fills the tables to their limits, with 10,000 releases and 50,000 changes of 12 KB that
one client has all acknowledged. On four cores, a page of notes took about 10 ms, and a change of
target or a search of the whole notes under a second.

slow/heaviest.py gives each of those changes 50 leftover actions and 1,000 modules, for 9 GB in all. A
change of target then took about 10 s, and held up other writes for half a second at most. A search of
the whole notes took about 15 s.

slow/overlapping.py sends three changes of target at once, with 14,000 such entries. They were all saved
in about 6 s.

test/dismissal.py dismisses an engineer with 21,000 clients, in 0.1 s. With 700,000 that took 3 s.

Every page of `/targets` is whole, and takes about the same time whatever its filters and `limit`,
since each one counts for every release. Most of that goes on checking the versions of
acknowledged entries, at about 1 s for each GB of them. Here all the posts are 12 KB, and the client
has acknowledged its entries:

| Releases | Changes | Records of each | Modules of each | A page of 100 | Script |
|-:|-:|-:|-:|-:|-|
| 200 | 5,000 | 4 | 1 | 0.08 s | test/targets.py |
| 200 | 5,000 | 100 | 1,000 | 1.0 s | slow/many_targets.py heavy |
| 10,000 | 50,000 | 4 | 1 | 0.8 s | slow/many_targets.py largest |
| 10,000 | 50,000 | 4 | 1,000 | 4.3 s | slow/many_targets.py largest_wide |
| 102 | 50,000 | 100 | 1,000 | 9.4 s | slow/heaviest.py |

In the first four, writes that were sent meanwhile took 22 ms at most. A search of a whole preview
took about as long as a page of targets, and 11 s in the last. Heavier data has no limit of its own,
but any request is cut off after 30 s, and long reads on one core take turns: twelve pages of 0.8 s
at once took 10 s.

Measured by hand: a client's list of questions may go through every client's, at 0.3 s for 10,000 about
the largest change. So with 50,000 of those, an `?upgrade_to=` that matched none took 1.5 s, against
0.03 s in the engineers' list. Posting a change with 99 reversals, each 9,900 releases deep, holds up
other writes for 0.6 s, and the store allows a write about 1 s.
