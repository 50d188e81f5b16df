# Release Notes for Your Upgrade

An HTTP service that assembles engineers' change posts into notes for each client's own upgrade.
Engineers record where each change was shipped, copied or reversed. A client's administrators choose
a target, read what they'd gain and lose in the modules they use, acknowledge required actions, and
ask questions that reach other clients facing the same change.

## Running it

    stet build
    OWNER_NAME=owner OWNER_PASSWORD='a long password' tmp/main

It listens on `HOST`:`PORT` (127.0.0.1:8080), and keeps its data in the folder `DATA` (data/). The
owner is the first engineer, and appoints the others. In another shell:

```sh
api() { curl -s -X "$2" "127.0.0.1:8080$3" -H "Authorization: Bearer $1" --json "$4"; echo; }
field() { python3 -c "import json, sys; print(json.load(sys.stdin)['$1'])"; }

# A fix is shipped in 2.1, and copied to 1.1.
owner=$(curl -s 127.0.0.1:8080/login --json '{"name":"owner","password":"a long password"}' | field token)
api $owner POST /modules '{"name":"payroll","title":"Payroll"}'
api $owner POST /releases '{"name":"1.0","branch":"1.x"}'
api $owner POST /releases '{"name":"1.1","branch":"1.x","follows":"1.0"}'
api $owner POST /releases '{"name":"2.0","branch":"2.x","follows":"1.0"}'
api $owner POST /releases '{"name":"2.1","branch":"2.x","follows":"2.0"}'
change=$(api $owner POST /changes '{"title":"Round overtime correctly","kind":"fix",
  "modules":["payroll"],"action":"Recalculate open pay runs",
  "history":[{"release":"2.1","event":"shipped"},{"release":"1.1","event":"copied"}]}' | field id)

# Ann signs up, and is made an administrator of Acme.
ann=$(curl -s 127.0.0.1:8080/join --json '{"name":"ann","password":"her own password"}' | field token)
acme=/clients/$(api $owner POST /clients \
  '{"name":"Acme","installed":"1.1","target":"2.0","modules":["payroll"]}' | field id)
api $owner PUT $acme/administrators/$(api $ann GET /me | field id)

api $ann GET $acme/notes                    # Going from 1.1 to 2.0 loses the fix.
api $ann PATCH $acme '{"target":"2.1"}'
api $ann GET $acme/notes                    # From 1.1 to 2.1 there's nothing to say.
api $ann PATCH $acme '{"installed":"1.0"}'  # From 1.0 it's new, and has an action.
version=$(api $ann GET $acme/notes/$change | field version)
api $ann PUT $acme/notes/$change/acknowledgment "{\"version\":\"$version\"}"
api $ann POST $acme/notes/$change/questions '{"text":"Are closed pay runs affected?"}'
```

## Routes

Bodies are JSON, and a `?` marks a field that may be left out. A long list is `{items, next}`, and
takes `?limit=` (up to 100) and `?from=` the last page's `next`. An error is `{error, message}`. A
write that repeats an `Idempotency-Key` header is only done once.

| Who | Route | Body or query |
|-|-|-|
| Anyone | `POST /join`, `POST /login` | `name`, `password` |
| | `GET /healthz` | |
| Signed in | `GET /me`, `POST /logout`, `GET /clients` | |
| The owner | `PUT`, `DELETE /engineers/:id` | |
| Engineers | `GET /engineers` | |
| | `POST /modules` | `name`, `title` |
| | `POST /releases`, `DELETE /releases/:release` | `name`, `branch`, `follows` (but for the very first) |
| | `GET`, `POST /changes` | `title`, `kind` (`fix` or `feature`), `modules`, `body?`, `action?`, `history?` |
| | `GET`, `PATCH /changes/:id` | any of those but `history` |
| | `PUT`, `DELETE /changes/:id/history/:release` | `event` (`shipped`, `copied` or `reversed`), and for a reversal the `action` that it leaves, or null |
| | `POST /clients` | `name`, `installed`, `target`, `modules` |
| | `PUT`, `DELETE /clients/:client/administrators/:id` | |
| | `GET /questions`, `DELETE /questions/:id` | `?unanswered=true` |
| | `PUT /questions/:id/answer` | `text` |
| Engineers and administrators | `GET /modules`, `GET /releases` | |
| | `GET /clients/:client`, and below it `/administrators`, `/questions`, `/notes`, `/notes/:change` and `/notes/:change/questions` | for `/notes`, `?status=` and `?unacknowledged=true` |
| The client's administrators | `PATCH /clients/:client` | any of `installed`, `target`, `modules` |
| | `PUT`, `DELETE /clients/:client/notes/:change/acknowledgment` | the entry's `version` |
| | `POST /clients/:client/notes/:change/questions`, `DELETE /clients/:client/questions/:id` | `text` |

Each entry in the notes has the post, the `actions` that this upgrade requires, whether they're
`acknowledged`, and one of these as its `status`:

| Status | Meaning | Its `release` |
|-|-|-|
| `new` | The target has the change, and the installed release doesn't | The one that brings it |
| `lost` | The installed release has it, and the target doesn't | The one that reversed it, or null if it never reached the target |
| `action_only` | Nothing is gained or lost, but a reversal on the way left an action | null |

## What's proved, and what isn't

**Proved,** for any releases and any history, of the functions that make these decisions:
- A release's lineage is that release and the ones it descends from.
- In the client's modules, a change is `new` exactly when the target has it and the installed release
  doesn't, and `lost` exactly the other way round. Any other change is left out, unless a reversal on
  the way left an action.
- An entry has every action that was left on the way, and a new change's own action.
- The step that follows a change of upgrade keeps the acknowledgments of entries that are identical
  under the old and new plans, removes the rest, and touches no other client's.
- The right to read a client's upgrade and acknowledgments is only given to its administrators or an
  engineer.
- Another client's question is only shared if its change has an entry under the reader's plan.

**Checked on every write:** only engineers change modules, releases, changes and administrators; only
a client's administrators change its upgrade and acknowledgments, or ask in its name; releases stay a
tree; and every reversal reverses something.

**Only tested:** that the routes give those functions the right client's releases and modules, and
send what they return; paging; an entry's `release`, and that its actions are in order and none is
spurious; that an acknowledgment stops counting once its entry is edited, which compares SHA-256
hashes; that a question does reach everyone who faces the change, and doesn't name its asker;
sign-in; and races, crashes and disk faults. src/model.tests compares the whole server with a plain
model.

slow/largest.py fills the tables to their limits, with 10,000 releases and 50,000 changes of 12 KB that
one client has all acknowledged. On four cores, a page of notes took about 10 ms, and a change of
target or a search of the whole notes under a second.
