import icons { Icon }
import unicode
import widgets/dialog
import ../rules/edits { most_switches }
import ../rules/names { name_problem }
import ../rules/switch { Switch }
import ../state/focus
import ../state/workspace

pub view NewSwitchButton(on.open, ...button) {
  var is_open = false

  <button
    on.click={
      @is_open = true
      on.open()
    }
    ...
  >
    <Icon name={icons.plus}/>"New switch"
  </button>
  if @is_open {
    <NameDialog key="new" switch={none} on.close={@is_open = false}/>
  }
}

pub view RenameButton(switch: Switch) {
  var is_open = false

  <button class="ghost icon" aria-label="Rename" data-tip="Rename" on.click={@is_open = true}>
    <Icon name={icons.text_cursor_input}/>
  </button>
  if @is_open {
    <NameDialog switch={switch} on.close={@is_open = false}/>
  }
}

// Renames a switch, or adds one if it's given none.
view NameDialog(switch: read Switch?, on.close) {
  // Until a field is typed in, it follows the switch, which another tab may change.
  var typed_name: Text? = none
  var typed_note: Text? = none
  var has_submitted = false
  live name: Text = @typed_name else switch?.name else ""
  live note: Text = @typed_note else switch?.note else ""
  live title = if switch is none { "Add a switch" } else { "Rename this switch" }
  live other_names =
    workspace.board.switches.filter(other => other.id != switch?.id).map(other => other.name)
  live problem = name_problem(@name, @other_names)
  live is_full = switch is none and workspace.board.switches.size >= most_switches

  fn submit() {
    @has_submitted = true
    if @problem is not none { return }
    (new_name, new_note) = (unicode.trim(@name), unicode.trim(@note))
    if switch is some(renamed) {
      if workspace.try_edit(renamed.id, :describe(new_name, new_note)) { on.close() }
    } else {
      focus.center_on(workspace.add_switch(new_name, new_note) else return)
      on.close()
      focus.show_panel(:editor)
    }
  }

  <dialog.Dialog aria-label={@title} on.close={on.close()}>
    <form on.submit={submit()}>
      <h2>{@title}</h2>
      if @is_full {
        <p class="problem" role="alert">
          "There can be at most {most_switches} switches. Remove one to make room."
        </p>
      }
      <label>
        "Name"
        <input
          autofocus
          value={@name}
          on.input={@typed_name = value}
          aria-invalid={@has_submitted and @problem is not none}
        />
      </label>
      if @has_submitted and @problem is some(problem) {
        <p class="problem" role="alert">{problem}</p>
      }
      <label>"Description (optional)" <input value={@note} on.input={@typed_note = value}/></label>
      <footer>
        <button type="button" on.click={on.close()}>"Cancel"</button>
        <button class="primary" disabled={@is_full}>
          if switch is none { "Add" } else { "Save" }
        </button>
      </footer>
    </form>
  </dialog.Dialog>
}
