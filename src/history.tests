// The examples use this tree.
//
//     1.0 - 1.1 - 1.2 - 1.3
//        \
//         2.0 - 2.1 - 2.2 - 2.3

fn lineage(release: Str) -> Lineage {
  branch = if release.starts_with("1.") {
    ["1.0", "1.1", "1.2", "1.3"][..]
  } else {
    ["1.0", "2.0", "2.1", "2.2", "2.3"][..]
  }

  var depths = Map<Name, Int>()
  for depth, name in branch {
    depths[name] = depth
    if name == release { break }
  }

  Lineage { depths }
}

fn describe(installed: Str, target: Str, history: [Record]) -> Text {
  journey = Journey { installed: lineage(installed), target: lineage(target) }
  impact = journey.impact(history) else return "omitted"
  actions = impact.leftovers.map(record => ", {record.action else ""}")
  "{impact.status.name} {impact.release else "-"}{actions.join("")}"
}

fn shipped(release: Name) -> Record { Record { release, event: :shipped } }
fn copied(release: Name) -> Record { Record { release, event: :copied } }

fn reversed(release: Name, action: Instructions? = none) -> Record {
  Record { release, event: :reversed, action }
}

test "a fix that was copied to the client's branch isn't new" {
  history = [shipped("2.1"), copied("1.2")]
  expect describe("1.1", "2.3", history) == "new 2.1"
  expect describe("1.1", "1.3", history) == "new 1.2"
  expect describe("1.2", "2.1", history) == "omitted"
  expect describe("1.3", "1.3", history) == "omitted"
}

test "a fix is lost if the target never got it, or reversed it" {
  history = [shipped("2.1"), copied("1.2"), reversed("2.3")]
  expect describe("1.2", "2.0", history) == "lost -"
  expect describe("1.2", "2.3", history) == "lost 2.3"
  expect describe("2.2", "2.0", history) == "lost -"
}

test "a change that came and went is omitted, unless it left an action" {
  expect describe("1.0", "2.3", [shipped("2.0"), reversed("2.2")]) == "omitted"

  history = [shipped("2.0"), reversed("2.2", "reindex")]
  expect describe("1.0", "2.3", history) == "action_only -, reindex"
  expect describe("2.1", "2.3", history) == "lost 2.2, reindex"
  expect describe("2.2", "2.3", history) == "omitted"
  expect describe("1.0", "1.3", history) == "omitted"
}

test "a change that was reversed and shipped again is only new to those who lack it" {
  history = [shipped("2.2"), reversed("2.1", "reindex"), shipped("1.0")]
  expect describe("2.0", "2.3", history) == "action_only -, reindex"
  expect describe("2.1", "2.3", history) == "new 2.2"
}

test "a reversal on the client's own branch makes the fix new again" {
  expect describe("1.2", "2.0", [shipped("1.0"), reversed("1.1")]) == "new 1.0"
}

test "a change arrives with the first of two records" {
  expect describe("1.0", "2.3", [shipped("2.2"), copied("2.1")]) == "new 2.1"
}

test "leftover actions come in the order of their releases" {
  history = [reversed("2.3", "second"), shipped("2.2"), reversed("2.1", "first"), shipped("2.0")]
  expect describe("1.0", "2.3", history) == "action_only -, first, second"
}
