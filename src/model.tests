// Compares the server with a plain model of two clients and two changes, which replays a change's
// history a release at a time. It's written from the spec, and shares no code with the server.
import format
import json { Json }
import server/scenarios { TestClient, kill, start }
import ./scenes {
  Account, add_client, add_release, copied, post_change, read_all, reversed, set_up_modules,
  shipped, with_server,
}

type Number = Int where 0 <= it <= 5  // of a release
type Which = Int where 0 <= it <= 1   // client or change
type Mark = shipped | copied | reversed | reversed_leaving_action
type Modules = neither | payroll | stock | both

// With few wordings, an edit often puts a post back as it was.
data Wording { is_retitled: Bool, has_action: Bool, modules: Modules }

type EngineerStep = mark(Number, Mark) | unmark(Number) | reword(Wording) | answer

type ClientStep =
  | install(Number)
  | aim_at(Number)
  | use_modules(Modules)
  | acknowledge(Which)
  | withdraw_acknowledgment(Which)
  | ask(Which)
  | withdraw_oldest_question

type Step = on_change(Which, EngineerStep) | by_client(Which, ClientStep) | crash
type Steps = List<Step> where it.size <= 32

data Action is Json { release: Text, text: Text }

data Entry {
  change: Text,
  status: Text,
  release: Text?,
  title: Text,
  modules: List<Text>,
  actions: List<Action>,
}

Entry is Json

data Change { id: Text, wording: Wording, marks: Map<Int, Mark> = Map() }
data Upgrade is Json { installed: Text, target: Text }

data Question {
  id: Text,
  change: Int,
  asker: Int,
  text: Text,
  upgrade: Upgrade,
  answer: Text? = none,
}

data Client {
  account: Account,
  installed: Int = 0,
  target: Int = 5,
  modules: Modules = :payroll,
  acknowledged: Map<Int, Entry> = Map(),  // by change
}

// Release n follows `parents[n]`, and release 0 is the first.
data Model {
  engineer: TestClient,
  parents: List<Int> = [0],
  changes: List<Change> = [],
  clients: List<Client> = [],
  questions: List<Question> = [],
}

fn Client.upgrade(self) -> (Int, Int, Modules) { (@installed, @target, @modules) }

fn Modules.names(self) -> List<Text> {
  match self {
    :neither => []
    :payroll => ["payroll"]
    :stock => ["stock"]
    :both => ["payroll", "stock"]
  }
}

fn Wording.title(self) -> Text {
  if @is_retitled { "Taxes" } else { "Tax" }
}

fn Wording.action(self) -> Text? {
  if @has_action { "set up" } else { none }
}

fn Model.path(self, release: Int) -> List<Int> {
  if release == 0 { [0] } else { @path(@parents[release]) + [release] }
}

fn is_reversal(mark: Mark) -> Bool { mark is :reversed | :reversed_leaving_action }

// Returns whether the release has the change, and the last release in which that flipped.
fn Model.replay(self, change: Change, release: Int) -> (Bool, Text?) {
  var has_it = false, since: Text? = none
  for step in @path(release) {
    if change.marks.get(step) is some(mark) and is_reversal(mark) == has_it {
      has_it = not has_it
      since = "r{step}"
    }
  }

  (has_it, since)
}

fn Model.makes_sense(self, change: Change) -> Bool {
  change.marks.all((release, mark) => {
    not is_reversal(mark) or (release > 0 and @replay(change, @parents[release]).0)
  })
}

fn Model.entry(self, who: Int, what: Int) -> Entry? { @entry_at(who, what, @clients[who].target) }

// Returns the releases on the way to this target.
fn Model.way(self, who: Int, target: Int) -> List<Int> {
  @path(target).filter(step => not @path(@clients[who].installed).has(step))
}

fn Model.entry_at(self, who: Int, what: Int, target: Int) -> Entry? {
  (client, change) = (@clients[who], @changes[what])
  modules = change.wording.modules.names()
  if modules != [] and not modules.any(name => client.modules.names().has(name)) { return none }

  (had, _) = @replay(change, client.installed)
  (will_have, since) = @replay(change, target)
  left = @way(who, target).filter(step => change.marks.get(step) == :reversed_leaving_action)
  var actions = left.map(step => Action { release: "r{step}", text: "clean up {step}" })
  if had == will_have and actions.is_empty() { return none }
  if will_have and change.wording.action() is some(text) {
    actions.push(Action { release: since else panic("it arrived somewhere"), text })
  }

  status = if had == will_have { "action_only" } else if had { "lost" } else { "new" }
  release = if had == will_have { none } else { since }
  Entry { change: change.id, status, release, title: change.wording.title(), modules, actions }
}

fn happening(release: Int, mark: Mark) -> Text {
  match mark {
    :shipped => shipped
    :copied => copied
    :reversed => reversed()
    :reversed_leaving_action => reversed("clean up {release}")
  }
}

// This and the two below take a step in both the server and the model.
fn Model.apply(edit self, step: Step) {
  match step {
    :on_change(what, action) => @as_engineer(what, action)
    :by_client(who, action) => @as_client(who, action)
    :crash => {
      kill()
      start([])
    }
  }
}

fn Model.as_engineer(edit self, what: Int, step: EngineerStep) {
  var change = @changes[what]
  path = "/changes/{change.id}"
  match step {
    :mark(release, mark) => {
      change.marks[release] = mark
      status = @engineer.put("{path}/history/r{release}", happening(release, mark)).status()
      expect status == if @makes_sense(change) { 200 } else { 409 }
    }
    :unmark(release) => {
      was_marked = change.marks.swap_remove(release) is not none
      status = @engineer.delete("{path}/history/r{release}").status()
      expect status == if not was_marked { 404 } else if @makes_sense(change) { 200 } else { 409 }
    }
    :reword(wording) => {
      change.wording = wording
      patch = json.object().put("title", wording.title()).put("action", wording.action())
      reply = @engineer.patch(path, patch.put("modules", wording.modules.names()).finish())
      expect reply.status() == 200
    }
    :answer => if @questions.find_last_where(question => question.change == what) is some(at) {
      reply = @engineer.put("/questions/{@questions[at].id}/answer", `{"text":"Because"}`)
      expect reply.status() == 200
      @questions[at].answer = "Because"
    }
  }

  if @makes_sense(change) { @changes[what] = change }
}

fn Model.as_client(edit self, who: Int, step: ClientStep) {
  account = @clients[who].account
  (upgrade, before) = (@clients[who].upgrade(), [@entry(who, 0), @entry(who, 1)])
  match step {
    :install(release) => {
      @clients[who].installed = release
      patch = json.object().put("installed", "r{release}").finish()
      account.change_upgrade(patch)
    }
    :aim_at(release) => {
      preview = account.get("/notes?target=r{release}").body
      @clients[who].target = release
      account.set_target("r{release}")
      expect account.get("/notes").body == preview
    }
    :use_modules(modules) => {
      @clients[who].modules = modules
      patch = json.object().put("modules", modules.names()).finish()
      account.change_upgrade(patch)
    }
    :acknowledge(what) => match before[what] {
      none => expect account.send_acknowledgment(@changes[what].id, "").status() == 404
      some(entry) => {
        status = account.send_acknowledgment(entry.change).status()
        expect status == if entry.actions.is_empty() { 409 } else { 200 }
        if status == 200 { @clients[who].acknowledged[what] = entry }
      }
    }
    :withdraw_acknowledgment(what) => {
      was_given = @clients[who].acknowledged.swap_remove(what) is not none
      reply = account.admin.delete("{account.path}/notes/{@changes[what].id}/acknowledgment")
      expect reply.status() == if was_given { 204 } else { 404 }
    }
    :ask(what) => {
      text = "Why {@questions.size}?"
      reply = account.ask(@changes[what].id, text)
      expect reply.status() == if before[what] is none { 404 } else { 201 }
      if before[what] is not none {
        Client { installed, target, .. } = @clients[who]
        about = Upgrade { installed: "r{installed}", target: "r{target}" }
        id = reply.text_at("id")
        @questions.push(Question { id, change: what, asker: who, text, upgrade: about })
      }
    }
    :withdraw_oldest_question => if @questions.first() is some(Question { id, asker, .. }) {
      status = account.admin.delete("{account.path}/questions/{id}").status()
      expect status == if asker == who { 204 } else { 404 }
      if asker == who { @questions.remove(0) }
    }
  }

  if @clients[who].upgrade() == upgrade { return }
  for what, was in before {
    if was is none or @entry(who, what) != was { _ = @clients[who].acknowledged.swap_remove(what) }
  }
}

// What the model reads of the server's replies.
data Receipt is Json { by: Text }
data ShownEntry is Json { entry: format.Flat<Entry>, acknowledged: Receipt? }

data ShownQuestion is Json {
  id: Text,
  change: Text,
  text: Text,
  answer: Text?,
  upgrade: Upgrade?,
  is_ours: Bool,
}

data WholeQuestion is Json { id: Text, answer: Text?, upgrade: Upgrade }

data Target is Json {
  release: Text,
  new: Int,
  lost: Int,
  action_only: Int,
  missing: Int,
  actions: Int,
  unacknowledged: Int,
  dropped: Int,
}

fn Model.is_acknowledged(self, who: Int, entry: Entry) -> Bool {
  @clients[who].acknowledged.any((_, seen) => seen == entry)
}

fn Model.compare_notes(self, who: Int, page_size: Int = 100) {
  shown = @clients[who].account.read_all<ShownEntry>("/notes", page_size)
  expect shown.map(item => item.entry.value) == [0, 1].filter_map(what => @entry(who, what))
  expect shown.all(
    item => (item.acknowledged is not none) == @is_acknowledged(who, item.entry.value)
  )
}

fn Model.would_be_acknowledged(self, who: Int, what: Int, target: Int) -> Bool {
  entry = @entry_at(who, what, target) else return false
  @entry(who, what) == entry and @is_acknowledged(who, entry)
}

fn Model.compare_previews(self, who: Int) {
  for target in 0..=5 {
    shown = @clients[who].account.read_all<ShownEntry>("/notes?target=r{target}", 1)
    expect shown.map(item => (item.entry.value, item.acknowledged is not none))
      == [0, 1].filter_map(what => {
        (try @entry_at(who, what, target), @would_be_acknowledged(who, what, target))
      })
  }
}

fn Model.target(self, who: Int, target: Int) -> Target {
  entries = [0, 1].filter_map(what => (what, try @entry_at(who, what, target)))
  lost = entries.filter(((_, entry)) => entry.status == "lost")
  Target {
    release: "r{target}",
    new: entries.count(((_, entry)) => entry.status == "new"),
    lost: lost.size,
    action_only: entries.count(((_, entry)) => entry.status == "action_only"),
    missing: lost.count(((what, _)) => {
      not @changes[what].marks.any(
        (step, mark) => is_reversal(mark) and @way(who, target).has(step)
      )
    }),
    actions: entries.sum(((_, entry)) => entry.actions.size),
    unacknowledged: entries.count(((what, entry)) => {
      not entry.actions.is_empty() and not @would_be_acknowledged(who, what, target)
    }),
    dropped: [0, 1].count(what => {
      @entry(who, what) is some(entry)
        and @is_acknowledged(who, entry)
        and not @would_be_acknowledged(who, what, target)
    }),
  }
}

fn Model.compare_targets(self, who: Int, page_size: Int = 100) {
  expect @clients[who].account.read_all<Target>("/targets", page_size)
    == List.filled_by(6, target => @target(who, target))
}

fn Model.compare_filtered_targets(self, who: Int) {
  account = @clients[who].account
  expect account.read_all<Target>("/targets?nothing_missing=true", 1)
    == List.filled_by(6, target => @target(who, target)).filter(row => row.missing == 0)

  for change in @changes {
    expect account.read_all<Target>("/targets?has={change.id}", 2)
      == [0, 1, 2, 3, 4, 5]
        .filter(target => @replay(change, target).0)
        .map(target => @target(who, target))
  }
}

fn Model.questions_reaching(self, who: Int) -> List<ShownQuestion> {
  @questions.reversed().filter_map((Question { id, change, asker, text, answer, upgrade }) => {
    is_ours = asker == who
    if not is_ours and @entry(who, change) is none { return none }
    shown = if is_ours { some(upgrade) } else { none }
    ShownQuestion { id, change: @changes[change].id, text, answer, upgrade: shown, is_ours }
  })
}

fn Model.compare_questions(self, who: Int, page_size: Int = 100) {
  shown = @clients[who].account.read_all<ShownQuestion>("/questions", page_size)
  expect shown == @questions_reaching(who)
}

fn Model.compare_filtered_questions(self, who: Int) {
  account = @clients[who].account
  for target in 0..=5 {
    query = "questions?upgrade_to=r{target}"
    kept = @questions_reaching(who).filter(question => question.upgrade?.target == "r{target}")
    expect account.read_all<ShownQuestion>("/{query}", 1) == kept
    for entry in [0, 1].filter_map(what => @entry(who, what)) {
      expect account.read_all<ShownQuestion>("/notes/{entry.change}/{query}", 1)
        == kept.filter(question => question.change == entry.change)
    }
  }
}

fn Model.compare_engineers_questions(self) {
  asked =
    @questions.map((Question { id, answer, upgrade, .. }) => WholeQuestion { id, answer, upgrade })
  expect read_all<WholeQuestion>(@engineer, "/questions", 100) == asked
  for target in 0..=5 {
    path = "/questions?upgrade_to=r{target}"
    kept = asked.filter(question => question.upgrade.target == "r{target}")
    expect read_all<WholeQuestion>(@engineer, path, 1) == kept
    expect read_all<WholeQuestion>(@engineer, "{path}&unanswered=true", 1)
      == kept.filter(question => question.answer is none)
  }
}

// Compares every other way to read the same things, with one item on each page.
fn Model.compare_narrower_reads(self, who: Int) {
  @compare_notes(who, page_size: 1)
  @compare_questions(who, page_size: 1)
  @compare_targets(who, page_size: 1)
  account = @clients[who].account
  entries = [0, 1].filter_map(what => @entry(who, what))
  expect account.read_all<ShownEntry>("/notes?unacknowledged=true", 1).map(item => item.entry.value)
    == entries.filter(entry => not entry.actions.is_empty() and not @is_acknowledged(who, entry))

  for what, change in @changes {
    path = "/notes/{change.id}/questions"
    entry = @entry(who, what) else {
      expect account.entry(change.id).status() == 404
      expect account.get(path).status() == 404
      continue
    }

    expect json.decode<Entry>(account.entry(change.id).body) == entry
    expect account.read_all<ShownQuestion>(path, 1)
      == @questions_reaching(who).filter(question => question.change == change.id)
  }
}

fn set_up(shape: [Number; 5]) -> Model {
  engineer = set_up_modules()
  var model = Model { engineer }
  expect engineer.post("/releases", `{"name":"r0","branch":"b0"}`).status() == 201
  for index, choice in shape {
    (release, parent) = (index + 1, index - choice % (index + 1))
    expect add_release(engineer, "r{release}", "b{release}", follows: "r{parent}") == 201
    model.parents.push(parent)
  }

  for modules in [Modules.neither, :payroll] {
    id = post_change(engineer, "Tax", modules.names(), action: "set up")
    wording = Wording { is_retitled: false, has_action: true, modules }
    model.changes.push(Change { id, wording })
  }

  for name in ["acme", "bolt"] {
    model.clients.push(Client { account: add_client(engineer, name, "r0", "r5") })
  }

  model
}

// A change is shipped in `first`, and then each release is given its mark, if that makes sense.
data History { first: Number, marks: [Mark?; 6] }

test "the server agrees with the model" (shape: [Number; 5], histories: [History; 2], steps: Steps)
    with scenarios {
  set_time_limit(120s)
  with_server(() => {
    var model = set_up(shape)
    for what, history in histories {
      model.as_engineer(what, :mark(history.first, :shipped))
      for release, mark in history.marks {
        if mark is some(given) { model.as_engineer(what, :mark(release, given)) }
      }

      // So the steps have something to keep or drop from the start.
      for who in 0..=1 {
        model.as_client(who, :acknowledge(what))
        model.as_client(who, :ask(what))
      }
    }

    for step in steps {
      model.apply(step)
      for who in 0..=1 {
        model.compare_notes(who)
        model.compare_questions(who)
        model.compare_targets(who)
      }
    }

    for who in 0..=1 {
      model.compare_previews(who)
      model.compare_filtered_targets(who)
      model.compare_filtered_questions(who)
      model.compare_narrower_reads(who)
    }

    model.compare_engineers_questions()

    // However few the steps were, every upgrade is then compared, each just after acknowledgments.
    for installed in 0..=5 {
      model.as_client(0, :install(installed))
      for target in 0..=5 {
        for what in 0..=1 { model.as_client(0, :acknowledge(what)) }
        model.compare_targets(0)
        model.as_client(0, :aim_at(target))
        model.compare_notes(0)
        model.compare_questions(0)
      }
    }

    model.compare_notes(1)
  })
}
