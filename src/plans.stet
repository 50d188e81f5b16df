// Turns an upgrade into the plan that decides its notes.
import ./entries { Plan }
import ./history { Journey, Lineage }
import ./names { Name }
import ./state { Releases, Upgrade }

// Whether a release in `depths` follows this one.
spec fn is_followed(releases: Releases, depths: Map<Name, Int>, name: Name) -> Bool {
  any child, _ in depths { releases.row(child)?.follows == name }
}

// It has the release, whatever one of its releases follows, and nothing else.
spec fn is_lineage_of(line: Lineage, releases: Releases, release: Name) -> Bool {
  line.depths.has(release) and every name, depth in line.depths {
    releases.row(name) is some(row)
      and row.depth == depth
      and (if row.follows is some(parent) { line.depths.has(parent) })
      and (name == release or is_followed(releases, line.depths, name))
  }
}

pub fn lineage(releases: Releases, release: Name) -> Lineage {
  claim is_lineage_of(result, releases, release)

  var depths = Map<Name, Int>(), next = release
  loop {
    invariant next == release or (depths.has(release) and is_followed(releases, depths, next))
    invariant every name, depth in depths {
      releases.row(name) is some(row)
        and row.depth == depth
        and (if row.follows is some(parent) { parent == next or depths.has(parent) })
    }

    invariant every name, _ in depths { name == release or is_followed(releases, depths, name) }

    current = releases.get(next) else panic("a release that's in use was removed")
    depths[next] = current.depth
    next = current.follows else return Lineage { depths }
  }
}

pub fn plan_for(releases: Releases, upgrade: Upgrade) -> Plan {
  claim is_lineage_of(result.journey.installed, releases, upgrade.installed)
  claim is_lineage_of(result.journey.target, releases, upgrade.target)
  claim every name: Name { result.modules.has(name) == upgrade.modules.has(name) }

  installed = lineage(releases, upgrade.installed)
  target = lineage(releases, upgrade.target)
  Plan { journey: Journey { installed, target }, modules: Set.of(upgrade.modules) }
}
