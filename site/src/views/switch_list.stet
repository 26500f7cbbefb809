import icons { Icon }
import ../rules/census { promised, reach }
import ../rules/sample { share }
import ../rules/search { switches_found }
import ../rules/switch { Switch }
import ../state/counts
import ../state/focus
import ../state/workspace
import ./delta { Delta }
import ./name_dialog { NewSwitchButton }

pub view SwitchList() {
  var query = ""
  live found = switches_found(workspace.board.listed(), @query)

  <nav aria-label="Switches">
    <div class="heading"><h2>"Switches"</h2><span>"People who get it"</span></div>
    <input
      type="search"
      aria-label="Find a switch"
      placeholder="Find a switch"
      value={edit @query}
    />
    <div class="found">
      <ul>
        for switch in @found { <li><Entry switch={switch}/></li> }
      </ul>
      if @found.is_empty() and not @query.is_blank() {
        <p class="muted" role="status">"No switch has that in its name."</p>
      }
    </div>
    // A search would hide the new switch.
    <NewSwitchButton class="new" on.open={@query = ""}/>
  </nav>
}

view Entry(switch: Switch) {
  live count = reach(counts.census, switch.id)

  <button
    class="plain entry"
    aria-label="Open {switch.name}"
    aria-describedby={if switch.is_protected { some("protected-{switch.id}") } else { none }}
    aria-current={focus.center?.id == switch.id}
    on.click={focus.center_on(switch.id)}
  >
    <span class="name">{switch.name}</span>
    <span class="figures">
      if switch.is_protected {
        <span id="protected-{switch.id}" class="protected" data-tip="Protected">
          <Icon name={icons.shield_check}/>
          <span class="sr-only">"Protected"</span>
        </span>
      }
      <Delta id={switch.id}/>
      <span class="reach">{@count.with_commas()}</span>
    </span>
    <span class="meter">
      <span class="promised" style.width="{share(promised(counts.census, switch))}%"></span>
      <span class="reached" style.width="{share(@count)}%"></span>
    </span>
  </button>
}
