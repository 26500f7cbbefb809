// Nobody sees an id. So if a trial drops a switch and adds one of the same name, the two have to be
// compared as one.
import unicode
import ./board { Board, has_id }

// No name is both removed and added.
pub spec fn are_matched(released: Board, trial: Board) -> Bool {
  every was in released.switches {
    has_id(trial.switches, was.id) or every now in trial.switches {
      has_id(released.switches, now.id) or unicode.name_key(now.name) != unicode.name_key(was.name)
    }
  }
}
