// Edits one switch in the trial. It needn't be the central one, so that someone can change a
// prerequisite while they watch what depends on it.
import icons { Icon }
import ../rules/people { Attribute }
import ../rules/switch { Switch }
import ../rules/words { series }
import ../state/focus
import ../state/store
import ../state/workspace
import ./link_editor { LinkEditor }
import ./name_dialog { RenameButton }
import ./range_editor { RangeEditor }

pub view Editor(switch: Switch) {
  <div class="editor">
    <div class="identity">
      <select aria-label="Switch to edit" value={switch.id} on.change={focus.start_editing(value)}>
        for choice in workspace.board.listed() { <option value={choice.id}>{choice.name}</option> }
      </select>
      <RenameButton key={switch.id} switch={switch}/>
      <button
        class="ghost icon"
        aria-label="Remove"
        data-tip="Remove"
        on.click={await remove(switch)}
      >
        <Icon name={icons.trash_2}/>
      </button>
      if not switch.note.is_empty() { <p>{switch.note}</p> }
    </div>
    <div class="ticks">
      <label>
        <input
          type="checkbox"
          role="switch"
          checked={switch.is_enabled}
          on.change={workspace.try_edit(switch.id, :enable(checked))}
        />
        "Enabled"
      </label>
      <label data-tip="Apply won’t take a protected switch from anyone">
        <input
          type="checkbox"
          checked={switch.is_protected}
          on.change={workspace.try_edit(switch.id, :protect(checked))}
        />
        "Protected"
      </label>
    </div>
    <RangeEditor key={switch.id} switch={switch}/>
    <section>
      <h3>"Audience"</h3>
      for attribute in Attribute.all { <Condition switch={switch} attribute={attribute}/> }
    </section>
    <LinkEditor key={switch.id} switch={switch}/>
    <p>"Each edit goes into a trial. Nothing is released until you apply it."</p>
  </div>
}

fn remove(switch: Switch) {
  linking =
    workspace.board.listed().filter(other => other.links_to(switch.id)).map(other => other.name)
  detail = if linking.is_empty() {
    "No other switch links to it."
  } else {
    "The links to it from {series(linking, "and")} go with it."
  }

  if await store.confirm("Remove {switch.name} in the trial?", detail, "Remove it") {
    workspace.remove_switch(switch.id)
  }
}

view Condition(switch: Switch, attribute: Attribute) {
  <div class="condition" role="group" aria-label={attribute.label}>
    <span>{attribute.label}</span>
    <div class="choices">
      <button
        class="plain choice any"
        aria-label="Any {attribute.label.lower_ascii()}"
        aria-pressed={not switch.restricts(attribute)}
        on.click={workspace.try_edit(switch.id, :allow_any(attribute))}
      >
        "Any"
      </button>
      for group in attribute.groups() {
        <button
          class="plain choice"
          aria-pressed={switch.audience.has(group)}
          on.click={workspace.try_edit(switch.id, :toggle(group))}
        >
          {group.label}
        </button>
      }
    </div>
  </div>
}
