import icons { Icon }
import ../rules/census { promised, reach }
import ../rules/sample { share }
import ../rules/switch { Switch }
import ../state/focus
import ../state/workspace
import ./delta { Delta }
import ./name_dialog { NewSwitchButton }

pub view SwitchList() {
  <nav aria-label="Switches">
    <div class="heading"><h2>"Switches"</h2><span>"People who get it"</span></div>
    <ul>
      for switch in workspace.board.listed() { <li><Entry switch={switch}/></li> }
    </ul>
    <NewSwitchButton class="new"/>
  </nav>
}

view Entry(switch: Switch) {
  live count = reach(workspace.census, switch.id)

  <button
    class="plain entry"
    aria-label="Open {switch.name}"
    aria-describedby={if switch.is_protected { some("protected-{switch.id}") } else { none }}
    aria-current={focus.center?.id == switch.id}
    on.click={focus.center_on(switch.id)}
  >
    <span class="name">{switch.name}</span>
    if switch.is_protected {
      <span id="protected-{switch.id}" class="protected" data-tip="Protected">
        <Icon name={icons.shield_check}/>
        <span class="sr-only">"Protected"</span>
      </span>
    }
    <Delta id={switch.id}/>
    <span class="reach">{@count.with_commas()}</span>
    <span class="meter">
      <span class="promised" style.width="{share(promised(workspace.census, switch))}%"></span>
      <span class="reached" style.width="{share(@count)}%"></span>
    </span>
  </button>
}
