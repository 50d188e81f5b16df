import ./plans
import ./posts { Change, Post }
import ./state { State, Upgrade }
import ./trees { Shape, with_releases }

pub type Mark = shipped | copied | reversed | reversed_leaving_action

// Release n is given `marks[n]`. Unlike the store, this allows a reversal that reverses nothing.
pub data Sketch { marks: [Mark?; 12], has_action: Bool, is_in_other_module: Bool }

pub fn Sketch.change(self, state: State) -> Change {
  history = state.releases.all().keys().reversed().filter_map(release => {
    match try @marks[release[1..].to_int() else panic("releases are numbered")] {
      :shipped => Record { release, event: :shipped }
      :copied => Record { release, event: :copied }
      :reversed => Record { release, event: :reversed }
      :reversed_leaving_action => Record { release, event: :reversed, action: "Undo" }
    }
  })

  post = Post {
    title: "Tax",
    kind: :fix,
    modules: if @is_in_other_module { ["hr"] } else { [] },
    action: if @has_action { "Do" } else { none },
  }

  Change { post, history }
}

test "a trail agrees with the entries of every upgrade" (shape: Shape, sketch: Sketch) {
  state = with_releases(shape)
  (tree, names, change) = (Tree(state.releases), state.releases.all().keys(), sketch.change(state))
  for installed in names {
    trail = Trail(tree, change.history, tree.number(installed))
    had = trail.at(tree.number(installed)).has_change()
    pairs = names.map(target => {
      plan = plans.plan_for(state.releases, Upgrade { installed, target, modules: ["hr"] })
      (plan.entry(change), trail.at(tree.number(target)).gist(had, sketch.has_action))
    })

    for (entry, gist) in pairs {
      expect entry?.status == gist?.status and entry?.release == gist?.release
      expect entry.map(shown => shown.actions.size) == gist?.actions
      expect pairs.all(other => (other.0 == entry) == (other.1 == gist))
    }
  }
}
