// What's asked of a plan. It isn't saved.
import ../rules/board { has_id }
import ../rules/switch { Id }
import ./workspace

pub var typed_target = ""

// The switches whose ranges a plan has to leave as they are.
pub var held: List<Id> = []

// The id of a switch that has gone can be given to a new one, which mustn't inherit its hold.
task forget_removed {
  restart on workspace.settled_release, workspace.board

  @held.retain(
    id => has_id(workspace.settled_release.switches, id) or has_id(workspace.board.switches, id)
  )
}

// A file's switches get new ids, unless they're in the release.
pub fn forget_unreleased() {
  @held.retain(id => has_id(workspace.settled_release.switches, id))
}

pub fn type_target(typed: Str) { @typed_target = typed }

pub fn set_held(id: Id, is_held: Bool) {
  @held.retain(other => other != id)
  if is_held { @held.push(id) }
}

pub fn start_over() { (@typed_target, @held) = ("", []) }
