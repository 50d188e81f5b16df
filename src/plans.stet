// Turns an upgrade into the plan that decides its notes.
import ./entries { Plan }
import ./history { Journey, Lineage }
import ./names { Name }
import ./posts { Modules }
import ./state { Releases, Upgrade }

// Whether a release in `depths` follows this one.
spec fn is_followed(releases: Releases, depths: Map<Name, Int>, name: Name) -> Bool {
  any child, _ in depths { releases.row(child)?.follows == name }
}

// It has the release, whatever one of its releases follows, and nothing else.
spec fn is_lineage_of(line: Lineage, releases: Releases, release: Name) -> Bool {
  line.depths.has(release) and every name, depth in line.depths {
    releases.row(name) is some(row)
      and row.depth == depth
      and (if row.follows is some(parent) { line.depths.has(parent) })
      and (name == release or is_followed(releases, line.depths, name))
  }
}

// A release and those that it descends from, each with its depth.
pub type Ancestry = List<(Name, Int)>

spec fn lists(found: Ancestry, name: Name) -> Bool {
  any pair in found { pair.0 == name }
}

spec fn lists_child(found: Ancestry, releases: Releases, name: Name) -> Bool {
  any pair in found { releases.row(pair.0)?.follows == name }
}

fn ancestry(releases: Releases, release: Name) -> Ancestry {
  claim lists(result, release)
  claim every (name, depth) in result {
    releases.row(name) is some(row)
      and row.depth == depth
      and (if row.follows is some(parent) { lists(result, parent) })
      and (name == release or lists_child(result, releases, name))
  }

  var found: Ancestry = [], next = release
  loop {
    invariant next == release or (lists(found, release) and lists_child(found, releases, next))
    invariant every (name, depth) in found {
      releases.row(name) is some(row)
        and row.depth == depth
        and (if row.follows is some(parent) { parent == next or lists(found, parent) })
    }

    invariant every (name, _) in found { name == release or lists_child(found, releases, name) }

    current = releases.get(next) else panic("a release that's in use was removed")
    found.push((next, current.depth))
    next = current.follows else return found
  }
}

pub fn lineage(releases: Releases, release: Name) -> Lineage {
  claim is_lineage_of(result, releases, release)

  Lineage { depths: Map.of_pairs(ancestry(releases, release)) }
}

// All that a plan is made from. Equal outlines give the very same plan, whereas a proof can't put
// one plan in the place of an equal one, since they hold Maps.
pub data Outline { installed: Ancestry, target: Ancestry, modules: Modules }

pub fn outline(releases: Releases, upgrade: Upgrade) -> Outline {
  installed = ancestry(releases, upgrade.installed)
  Outline { installed, target: ancestry(releases, upgrade.target), modules: upgrade.modules }
}

pub fn Outline.plan(take self) -> Plan {
  Outline { installed, target, modules } = take self
  journey = Journey {
    installed: Lineage { depths: Map.of_pairs(installed) },
    target: Lineage { depths: Map.of_pairs(target) },
  }

  Plan { journey, modules: Set.of(modules) }
}

pub fn plan_for(releases: Releases, upgrade: Upgrade) -> Plan {
  claim is_lineage_of(result.journey.installed, releases, upgrade.installed)
  claim is_lineage_of(result.journey.target, releases, upgrade.target)
  claim every name: Name { result.modules.has(name) == upgrade.modules.has(name) }

  outline(releases, upgrade).plan()
}
