// The buttons that act on the trial as it's shown, and so have to check each press.
import ../rules/edits { lifting }
import ../rules/one_switch { Objection }
import ../rules/plans { Plan }
import ../rules/switch { Id }
import ../rules/trail { Step }
import ../state/press
import ../state/release
import ../state/workspace
import ./file_tools { download }

// A button is given a case, and not a handler, since the prover can't follow a handler to see that
// the check comes first, as app.stet claims.
pub type Request = apply | apply_only(Id) | lift(Step) | try_plan(Plan) | download

table not_done_text(request: Request) -> Str {
  :apply or :apply_only(_) => "Nothing was applied"
  :lift(_)                 => "No rule was lifted"
  :try_plan(_)             => "No plan was tried"
  :download                => "Nothing was downloaded"
}

// Only `:apply_only` can be refused.
pub view CheckedButton(request: Request, on.refuse: Objection, children: view(), ...button) {
  <button
    on.mousedown={press.begin(not_done_text(request))}
    on.click={
      if not press.should_act(event) { return }
      match request {
        :apply => release.apply_whole_trial()
        :apply_only(id) => await release.apply_one_switch(id) catch objection {
          on.refuse(objection)
        }
        :lift(step) => workspace.try_edit(step.switch.id, lifting(step.rule))
        :try_plan(plan) => workspace.try_plan(plan)
        :download => download()
      }
    }
    ...
  >
    children()
  </button>
}
