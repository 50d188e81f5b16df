// Works out what one change means for one upgrade, from the record of where it was shipped, copied
// and reversed. Only descent counts: names, dates and the order of the records don't.
import json { Json }
import ./names { Instructions, Name }

pub type Event = shipped | copied | reversed

// What happened to a change in one release. Only a reversal has an action, which is what it leaves
// for everyone who upgrades through it.
pub data Record { release: Name, event: Event, action: Instructions? = none }
pub Record is Json { writes_null = true }

// A release and all those that it descends from, each with its depth. A deeper one is later.
pub data Lineage { depths: Map<Name, Int> }

// The lineages of a client's installed release and of their target.
pub data Journey { installed: Lineage, target: Lineage }

// `action_only` is for a change that the client has both before and after, or at neither time.
pub type Status = new | lost | action_only

// `release` is the one that brings a new change, or that reverses a lost one. It's none for a
// change that's lost because it never reached the target. `leftovers` are the reversals on the way
// that left an action, earliest first. `arrival` is the release since which the target has had the
// change without a break, or none if the target lacks it.
pub data Impact { status: Status, release: Name?, leftovers: List<Record>, arrival: Name? }

// A release has a change if it was shipped or copied there or earlier, and not reversed since.
pub spec fn has_change(line: Lineage, history: [Record]) -> Bool {
  any record in history { is_in_effect(line, history, record) }
}

// Whether the record brought the change to this lineage, and no later one has reversed it.
spec fn is_in_effect(line: Lineage, history: [Record], record: Record) -> Bool {
  record.event is not :reversed and line.depths.has(record.release) and every other in history {
    if other.event is :reversed and line.depths.has(other.release) {
      line.depths[other.release] < line.depths[record.release]
    }
  }
}

// Whether the record is a reversal between the two releases that left an action.
pub spec fn leaves_action(journey: Journey, record: Record) -> Bool {
  record.event is :reversed
    and record.action is not none
    and journey.target.depths.has(record.release)
    and not journey.installed.depths.has(record.release)
}

pub spec fn is_no_later(line: Lineage, first: Str, second: Str) -> Bool {
  line.depths.get(first) is some(a) and line.depths.get(second) is some(b) and a <= b
}

// Whether the release has had the change ever since this record, and didn't just before it.
pub spec fn is_arrival(line: Lineage, history: [Record], record: Record) -> Bool {
  is_in_effect(line, history, record) and every other in history {
    if is_in_effect(line, history, other) { is_no_later(line, record.release, other.release) }
  }
}

spec fn is_reversal_in(line: Lineage, record: Record) -> Bool {
  record.event is :reversed and line.depths.has(record.release)
}

spec fn is_last_reversal(line: Lineage, history: [Record], record: Record) -> Bool {
  is_reversal_in(line, record) and every other in history {
    if is_reversal_in(line, other) { is_no_later(line, other.release, record.release) }
  }
}

// Whether this is the release that an entry with this status should name.
pub spec fn is_cause(target: Lineage, history: [Record], status: Status, release: Text?) -> Bool {
  match (status, release) {
    (:new, some(name)) => any record in history {
      record.release == name and is_arrival(target, history, record)
    }
    (:new, none) => false
    (:lost, some(name)) => any record in history {
      record.release == name and is_last_reversal(target, history, record)
    }
    (:lost, none) => every record in history { not target.depths.has(record.release) }
    (:action_only, _) => release is none
  }
}

pub fn Lineage.has(self, record: Record) -> Bool { @depths.has(record.release) }

fn Lineage.depth(self, record: Record) -> Int {
  @depths.get(record.release) else panic("the record is from another lineage")
}

fn Lineage.last_reversal(self, history: [Record]) -> Record? {
  reversals = history.filter(record => record.event is :reversed and @has(record))
  reversals.max_by(record => @depth(record))
}

// Returns the record since which the release has had the change, or none if it doesn't have it.
pub fn Lineage.arrival(self, history: [Record]) -> Record? {
  claim (result is not none) == has_change(self, history)
  claim if result is some(record) { history.has(record) and is_arrival(self, history, record) }

  reversal = @last_reversal(history)
  standing = history.filter(record => {
    record.event is not :reversed
      and @has(record)
      and (if reversal is some(last) { @depth(last) < @depth(record) } else { true })
  })

  standing.min_by(record => @depth(record))
}

fn Journey.leftovers(self, history: [Record]) -> List<Record> {
  claim every record in history {
    if leaves_action(self, record) { result.has(record) }
  }

  claim every record in result { history.has(record) and leaves_action(self, record) }
  claim result.size == history.count(record => leaves_action(self, record))
  claim every i in 1..result.size {
    is_no_later(@target, result[i - 1].release, result[i].release)
  }

  crossed = history.filter(record => @target.has(record) and not @installed.has(record))
  crossed
    .filter(record => record.event is :reversed and record.action is not none)
    .sorted_by(record => @target.depth(record))
}

// Returns none if the change doesn't belong in the notes for this journey.
pub fn Journey.impact(self, history: [Record]) -> Impact? {
  spec had = has_change(@installed, history)
  spec will_have = has_change(@target, history)
  claim (result?.status == :new) == (will_have and not had)
  claim (result?.status == :lost) == (had and not will_have)
  claim (result is none)
    == (had == will_have and every record in history { not leaves_action(self, record) })
  claim if result is some(impact) {
    every record in history { impact.leftovers.has(record) == leaves_action(self, record) }
  }

  claim if result is some(impact) { is_cause(@target, history, impact.status, impact.release) }

  leftovers = @leftovers(history)
  arrival = @target.arrival(history)?.release
  match (@installed.arrival(history), arrival) {
    (none, some(_)) => Impact { status: :new, release: arrival, leftovers, arrival }
    (some(_), none) => {
      Impact { status: :lost, release: @target.last_reversal(history)?.release, leftovers, arrival }
    }
    _ if leftovers.is_empty() => none
    _ => Impact { status: :action_only, release: none, leftovers, arrival }
  }
}
