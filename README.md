# Release Notes for Your Upgrade

This HTTP service tells each client of a business application what their own upgrade would change.
Engineers post each change once, and record where it was shipped, copied to an older branch or reversed. A
client's administrators compare targets, read what they'd gain and lose in the modules that they use,
acknowledge the required actions, and ask questions.

Run the examples below in order. First start the service:

    stet build
    OWNER_NAME=owner OWNER_PASSWORD='a long password' tmp/main

Then, in another shell, log in as the owner, who is the first engineer:

```sh
api() { curl -s -X "$2" "127.0.0.1:8080$3" -H "Authorization: Bearer $1" --json "$4"; echo; }
field() { python3 -c "import json, sys; print(json.load(sys.stdin)['$1'])"; }

owner=$(curl -s 127.0.0.1:8080/login --json '{"name":"owner","password":"a long password"}' | field token)
```

## Recording changes

An engineer registers the modules and releases, and then posts changes. Each release but the very first
names the one that it follows. This fix is shipped in 2.1, and copied to 1.1:

```sh
api $owner POST /modules '{"name":"payroll","title":"Payroll"}'
api $owner POST /releases '{"name":"1.0","branch":"1.x"}'
api $owner POST /releases '{"name":"1.1","branch":"1.x","follows":"1.0"}'
api $owner POST /releases '{"name":"2.0","branch":"2.x","follows":"1.0"}'
api $owner POST /releases '{"name":"2.1","branch":"2.x","follows":"2.0"}'
change=$(api $owner POST /changes '{"title":"Round overtime correctly","kind":"fix",
  "modules":["payroll"],"action":"Recalculate open pay runs",
  "history":[{"release":"2.1","event":"shipped"},{"release":"1.1","event":"copied"}]}' | field id)
```

Engineers also add clients, and appoint their administrators. Ann signs up, and is appointed to Acme:

```sh
ann=$(curl -s 127.0.0.1:8080/join --json '{"name":"ann","password":"her own password"}' | field token)
acme=/clients/$(api $owner POST /clients \
  '{"name":"Acme","installed":"1.1","target":"2.0","modules":["payroll"]}' | field id)
api $owner PUT $acme/administrators/$(api $ann GET /me | field id)
```

## Picking a target

**Changing the target drops some acknowledgments for good,** so Ann looks first, which changes nothing.

```sh
api $ann GET $acme/targets                  # 1.0 and 2.0 would each lose the fix.
api $ann GET "$acme/targets?branch=2.x&nothing_missing=true"  # Only 2.1 is left.
api $ann GET "$acme/targets?has=$change"    # The fix is in 1.1 and 2.1.
api $ann GET "$acme/notes?target=2.1"       # From 1.1 to 2.1 there's nothing to say.
api $ann PATCH $acme '{"target":"2.1"}'
```

With `?target=`, the notes are a preview. That's exactly what they would be just after choosing that
release, including which entries would still be acknowledged. Until a release is chosen, acknowledgments
and questions go by the saved target.

`/targets` lists every release in the order of `/releases`, with its `branch` and these counts. Each page
also names the saved `installed` and `target`.

| Count | What it counts in that release's preview |
|-|-|
| `new`, `lost`, `action_only` | The entries with that status |
| `missing` | The `lost` entries that no release on the way reverses, so that nobody meant you to lose them |
| `actions` | All the entries' actions |
| `unacknowledged` | The entries that have actions, and wouldn't be acknowledged |
| `dropped` | The changes that are acknowledged now and wouldn't be, including those that would have no entry |

`?nothing_missing=true` keeps the releases where nothing is `missing`, and `?branch=` those of one branch.
`?has=` keeps those that have a change, whatever its modules. Filters may be combined, and change no count.

## Reading the notes

Suppose that Acme really runs 1.0. The fix is then new to it, so its notes have one entry:

```sh
api $ann PATCH $acme '{"installed":"1.0"}'
api $ann GET $acme/notes
api $ann GET $acme/notes/$change
```

The last request gets this, on one line and with your own change's id:

```json
{
  "change": "0664a08b93bca01d0f12068ace45f1b3",
  "status": "new",
  "release": "2.1",
  "kind": "fix",
  "title": "Round overtime correctly",
  "body": "",
  "modules": ["payroll"],
  "actions": [{"release": "2.1", "text": "Recalculate open pay runs"}],
  "version": "21eda3c495a8f57dde1cb8c2acff4304e08f4b63892d70a969c09ba5fa36754f",
  "acknowledged": null
}
```

| Status | Meaning | Its `release` |
|-|-|-|
| `new` | The target has the change, and the installed release doesn't | The one that brings it |
| `lost` | The installed release has it, and the target doesn't | The one that reversed it, or null if it never reached the target |
| `action_only` | Nothing is gained or lost, but a reversal on the way left an action | null |

An entry's `actions` are in release order. They're those that reversals on the way left, and then the
post's own if the target has the change. So a client who keeps a fix that was reversed and shipped again
may be told "Turn off rounding" at 2.1, and then "Turn on rounding" at 2.2.

## Ordering the actions

**The notes aren't a checklist, so don't work down them.** Entries are in the order that they were
posted, and one entry can have actions at several releases. "Drop the old column" for 2.2 may be listed
before "Copy the old column" for 2.1.

**Do the actions in the order in which their releases lead to the target.** Each action names its
`release`, and each release names the one that it `follows`. Go by that, and not by their names or as
`/releases` lists them. The service knows no order within a release.

This prints all of a client's actions in that order, whether or not they're acknowledged:

```sh
python3 - "$ann" "$acme" <<'END'
import json, sys
from urllib.parse import urlencode
from urllib.request import Request, urlopen

token, client = sys.argv[1:]

def get(path):
    request = Request("http://127.0.0.1:8080" + path, headers={"Authorization": "Bearer " + token})
    return json.load(urlopen(request))

def every_item(path, **query):
    cursor = ""
    while cursor is not None:
        page = get(path + "?" + urlencode({**query, "from": cursor}))
        yield from page["items"]
        cursor = page["next"]

target = get(client)["target"]
follows = {release["name"]: release["follows"] for release in every_item("/releases")}

# Walk back from the target to the very first release.
steps_back, release = {}, target
while release is not None:
    steps_back[release] = len(steps_back)
    release = follows[release]

entries = every_item(client + "/notes", target=target)
actions = [action for entry in entries for action in entry["actions"]]
for action in sorted(actions, key=lambda action: -steps_back[action["release"]]):
    print(action["release"] + ": " + action["text"])
END
```

## Acknowledging and asking

Ann acknowledges an entry's actions by sending back its `version`, which shows what she read. If the entry
changes, it needs a new acknowledgment. She can also ask about it, and an engineer answers.

```sh
version=$(api $ann GET $acme/notes/$change | field version)
api $ann PUT $acme/notes/$change/acknowledgment "{\"version\":\"$version\"}"

question=$(api $ann POST $acme/notes/$change/questions '{"text":"Are closed runs affected?"}' | field id)
api $owner PUT /questions/$question/answer '{"text":"No, only open ones."}'
api $ann GET "$acme/questions?upgrade_to=2.1"
```

The question and its answer reach every client whose notes have that change, without saying who asked.

- **Put nothing confidential in a question or its answer.** A client's administrators may name any
  releases and modules, whatever the client really has, so any client could come to read either one.
- **Withdrawing a question removes its answer for everyone,** including the engineers.
- **One client's many questions can bury the others'.** Each may ask 10,000, the newest come first, and
  engineers can only take them down one at a time.

Each question has an `upgrade`, such as `{"installed":"1.0","target":"2.1"}`, which is what its client had
saved at the moment of asking. The asker doesn't send that, and nothing edits it, even if one of those
releases is removed. **A removed release's name can be used again,** and nothing then shows that the
question meant the earlier one.

**The `upgrade` is null in other clients' lists,** since a client's releases are private. So an answer to
another client may be about another target. Engineers see a client's lists as it does, and see every
upgrade in `GET /questions`.

Every list of questions takes `?upgrade_to=`, which keeps those whose `upgrade` has exactly that target. A
null never matches, so a client only finds its own questions this way. Any name that no question has gives
an empty list, and an empty name counts as left out. It combines with `?unanswered=true`, and keeps the
order and paging.

## Routes

Bodies are JSON, and a `?` after a field means that it may be left out. A long list is `{items, next}`,
and takes `?limit=` (up to 100) and `?from=` the last page's `next`. An error is `{error, message}`.

| Who | Route | Body or query |
|-|-|-|
| Anyone | `POST /join`, `POST /login` | `name`, `password` |
| | `GET /healthz` | |
| Signed in | `GET /me`, `POST /logout`, `GET /clients` | |
| The owner | `PUT`, `DELETE /engineers/:id` | |
| Engineers | `GET /engineers` | |
| | `POST /modules` | `name`, `title` |
| | `POST /releases`, `DELETE /releases/:release` | `name`, `branch`, `follows` (but for the very first) |
| | `GET`, `POST /changes` | `title`, `kind` (`fix` or `feature`), `modules`, `body?`, `action?`, `history?` |
| | `GET`, `PATCH /changes/:id` | any of those but `history` |
| | `PUT`, `DELETE /changes/:id/history/:release` | `event` (`shipped`, `copied` or `reversed`), and for a reversal the `action` that it leaves, or null |
| | `POST /clients` | `name`, `installed`, `target`, `modules` |
| | `PUT`, `DELETE /clients/:client/administrators/:id` | |
| | `GET /questions`, `DELETE /questions/:id` | `?unanswered=true`, `?upgrade_to=` |
| | `PUT /questions/:id/answer` | `text` |
| Engineers and administrators | `GET /modules`, `GET /releases` | |
| | `GET /clients/:client`, and below it `/administrators`, `/notes` and `/notes/:change` | for `/notes`, `?status=` and `?unacknowledged=true`; for it and `/notes/:change`, `?target=` |
| | `GET /clients/:client/questions`, `GET /clients/:client/notes/:change/questions` | `?upgrade_to=` |
| | `GET /clients/:client/targets` | `?branch=`, `?has=`, `?nothing_missing=true` |
| The client's administrators | `PATCH /clients/:client` | any of `installed`, `target`, `modules` |
| | `PUT`, `DELETE /clients/:client/notes/:change/acknowledgment` | the entry's `version` |
| | `POST /clients/:client/notes/:change/questions`, `DELETE /clients/:client/questions/:id` | `text` |

A read that takes a query refuses any name that it doesn't take, even with an empty value. That's a 400
`unknown_name`, whose `field` is the name. Writes, and reads that take no query, ignore one.

**An `Idempotency-Key` header lasts 24 hours from its first use.** A write that repeats one in that time
isn't done again. It gets its first reply, or it may get 409 `already_done`, as it does after its sender is
dismissed from any client or as an engineer. A later repeat is done again, so it could undo whatever was
saved in between.

## Running the service

The service listens on `HOST`:`PORT` (127.0.0.1:8080), and keeps its data in the folder `DATA` (data/). The
owner appoints the other engineers. An engineer may appoint themselves to a client, and then act for it.

**Sign-up is open, and the number of accounts has no limit.** One address may sign up 600 times an hour: it
can use all 600 at once, and gets one back every 6 s. Past that it gets 429. Accounts are never removed, so
enough sign-ups could in time fill the memory. An account sees nothing until it's appointed by its id. It
can't be given a new password, so a lost one is dismissed and replaced.

### Dismissing an engineer

`DELETE /engineers/:id` dismisses an engineer or an earlier owner, and ends all their places as a client's
administrator, whoever gave them. Their acknowledgments and questions stay, in their name, and they can
be appointed again. For someone who isn't an engineer it changes nothing.

**Other accounts that they appointed stay,** and one of those could be their own under another name. So
read each client's `/administrators`, and `/engineers` too if they were an owner.

### Replacing an owner

**A start never changes a password.** If `OWNER_NAME` names an owner, the service starts, and logs that
`OWNER_PASSWORD` was ignored. If it names any other account, or the new owner can't be added, the service
says why, and exits with a failure without serving. Without `OWNER_NAME`, it adds nobody.

So if an owner's password is lost or has leaked:

1. Restart the service with an `OWNER_NAME` that no account has, and a new `OWNER_PASSWORD`.
2. Log in as that new owner, and find the earlier one's id in `GET /engineers`.
3. Send `DELETE /engineers/:id`. **Until then, the earlier owner has all their rights.**
4. Look over the other engineers and each client's administrators, since those whom they appointed stay.
5. Keep the new name for later starts, or leave `OWNER_NAME` unset. The dismissed owner's name now fails.

### At the limits

The service holds up to 1,000 modules, 10,000 releases and 50,000 changes, and answers 507 past those.
NOTES.md has the other limits. 50,000 of the largest changes take about 11 GB of memory, and up to 20 GB of
disk. The scripts in slow/ gave these times on four cores, for a client who had acknowledged every entry:

| With 50,000 changes | Of 12 KB, in 10,000 releases | Of the largest size, in 102 releases |
|-|-|-|
| A change of target | Under 1 s | 10 s, holding up other writes for 0.5 s at most |
| A search of the whole notes | Under 1 s | 15 s |
| A page of `/targets`, whatever its filters and `limit` | 0.8 s, or 4.3 s with 1,000 modules each | 9.4 s |

- Heavier data has no limit of its own, but any request is cut off after 30 s. Long reads on one core take
  turns, so twelve pages of 0.8 s at once took 10 s.
- The store allows a write about 1 s. Posting a change with 99 reversals, each 9,900 releases deep, holds up
  other writes for 0.6 s.
- A client's list of questions may go through every client's, which took 1.5 s for 50,000.
- Dismissing an engineer with 700,000 clients took 3 s.

### Data from earlier versions

- **Engineers whom an earlier version dismissed still have their places.** End each of those with
  `DELETE /clients/:client/administrators/:id`.
- **Once a question has been saved with an `upgrade`, earlier versions refuse the data.** Questions from
  before then are kept, and their `upgrade` is null.
- A repeated write gets its first reply as that was sent, even if an earlier version sent it.

## What's proved, and what's only tested

The numbers are those of the rules in NOTES.md, and "you" are a client. The proofs cover calls that don't
panic, and they trust the store and sign-in.

- **Entries (1, 2).** It's proved that, in your modules, a change is `new` exactly when your target has it
  and your installed release doesn't, and `lost` exactly the other way round. Its entry shows the post as
  it was written, and the right `release`.
- **Actions (3, 8).** It's proved that any other change is left out, unless a reversal on the way left an
  action. An entry has just those actions, in release order, and then the post's own if the target has the
  change, at the release since which it has had it without a break. The example that orders several
  entries' actions is only tested.
- **Acknowledgments (4).** It's proved that an entry shows as acknowledged exactly when you've acknowledged
  its present `version`, which no other entry has unless SHA-256 collides. An acknowledgment passes its
  check exactly when you send that version and the entry has an action. A new one is of the entry as it
  then reads, and names who gave it.
- **Changing an upgrade (4).** It's proved to keep the acknowledgments of identical entries, and remove your
  others. Saving it unchanged, with its modules in the same order, drops none. At most 100 entries are
  compared while other writes wait. It's only tested that a request with more succeeds, and how long they
  wait isn't proved.
- **Questions (5).** It's proved that you're shown a question exactly when it's yours, or you face its
  change. A new one is about a change that you face, names who asked, and has no answer. What engineers are
  shown, and their filters, are only tested.
- **Privacy (6).** It's proved that only your administrators and the engineers can read your upgrade,
  entries, previews, targets and lists of questions. When you change your upgrade or acknowledgments, nobody
  else sees a difference in any upgrade, entry, question or refusal. Your question looks the same to other
  clients whoever asked it and whatever your upgrade was, even with a filter. It's only tested that every
  route sends them the same bytes, and nothing checks how long a reply takes.
- **Who may write (6, 7).** It's proved that only your administrators change your upgrade and
  acknowledgments or ask in your name, and only they and engineers remove your questions. Only engineers
  add clients, appoint or dismiss administrators, change modules, releases and changes, or edit a question,
  and then only its answer. It's only tested that only the owner appoints engineers.
- **Previews (9, 10).** It's proved that each entry, with its acknowledgment, is the one that you'd get just
  after saving that target, and is left out or filtered exactly as that one would be. You're only refused
  for an unknown target, or if there's no entry. The compiler checks that neither a preview nor the list of
  targets saves anything.
- **Targets (9).** The counts and filters are only tested, as is finding a branch or a change's records.
  It's proved that the counting knows which entries are acknowledged, and that the right records, earliest
  first, give it the notes' status and number of actions. You're only refused for an unknown change, or a
  branch that wasn't found.
- **A question's upgrade (11).** It's proved to be what you had saved when you asked, and no later write
  changes or adds one. Only your own questions show one, and `?upgrade_to=` keeps exactly those that name
  that target. It's only tested that an earlier version's questions are still there.
- **Dismissals (12).** It's proved that the last step removes all of an engineer's places, and nobody
  else's, and every write checks that none is left. The earlier steps, for over 10,000 places, are only
  tested.
- **Names in a query (13), and `OWNER_NAME` (14),** are only tested.

It's also proved that a client is only given releases that exist, that a release comes after the one that
it follows and is never edited, and that a change is never removed. It's only checked, on every write, that
a release in use stays, that a change's records are for different, known releases, that a reversal reverses
something, and that no client goes over its quota of questions.

**The proofs about reads stop at one entry or one question.** It's only tested that a list's pages leave
none out, that each route uses its request's caller, client, version and filters and sends the result, and
that a valid write is accepted and saves what was sent. So are sign-in, the limit on sign-ups, repeated
writes, races, crashes and disk faults.
