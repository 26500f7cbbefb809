// One user's experience: who they are, and why the central switch is on or off for them.
import avatar { Avatar }
import widgets/combobox { Combobox }
import ../rules/census { Outcome }
import ../rules/impact { shift, switches_to_list }
import ../rules/people { Attribute, Person }
import ../rules/sample { everyone }
import ../rules/search { people_found }
import ../rules/switch { Switch }
import ../state/counts
import ../state/focus
import ../state/workspace
import ./explanation { Explanation }

const most_suggestions = 30

pub view PersonPanel(center: Switch) {
  live outcome = counts.census[focus.person.id]

  <div class="person-panel">
    <Finder center={center}/>
    <Profile person={focus.person}/>
    <Explanation center={center} outcome={@outcome}/>
    <Features outcome={@outcome}/>
  </div>
}

view Finder(center: Switch) {
  var query = ""
  live matches = people_found(everyone, @query)
  live blocked = counts.census.filter_map(
    outcome => if center.range.has(outcome.person.number) and not outcome.on.has(center.id) {
      some(outcome.person.id)
    } else {
      none
    }
  )
  live served = counts.census.filter_map(outcome => if outcome.on.has(center.id) {
    some(outcome.person.id)
  } else {
    none
  })

  <div class="finder">
    <div class="search">
      <Combobox
        aria-label="Find a user"
        placeholder="Find a user by name, or click a dot"
        text={@query}
        options={@matches[..min(@matches.size, most_suggestions)]}
        mode={:auto_highlight}
        no_options="Nobody has that name."
        on.input={@query = value}
        on.pick={
          focus.pick(value.id)
          @query = ""
        }
      >
        view row(person) {
          "{person.name} " <small class="muted">"no. {person.number}"</small>
        }
      </Combobox>
    </div>
    <button class="small" disabled={@blocked.is_empty()} on.click={focus.pick_any(@blocked)}>
      "Someone blocked"
    </button>
    <button class="small" disabled={@served.is_empty()} on.click={focus.pick_any(@served)}>
      "Someone who gets it"
    </button>
  </div>
}

view Profile(person: Person) {
  <div class="profile">
    <Avatar name={person.name}/>
    <div>
      <h2>{person.name}</h2>
      <p>{Attribute.all.map(attribute => person.group(attribute).label).join(" · ")}</p>
    </div>
    <div class="rollout-number"><b>{person.number}</b><small>"rollout no."</small></div>
  </div>
}

view Features(outcome: Outcome) {
  live before = counts.baseline_census[outcome.person.id]

  <section>
    <h3>"Every switch for {outcome.person.first_name()}"</h3>
    <ul class="features">
      for switch in switches_to_list(workspace.baseline, workspace.board, @before) {
        is_on = outcome.on.has(switch.id)
        is_removed = workspace.board.find(switch.id) is none
        change = shift(@before, outcome, switch.id)
        <li>
          <button
            class="plain feature"
            class.is-on={is_on}
            disabled={is_removed}
            on.click={focus.center_on(switch.id)}
          >
            if is_removed { <del>{switch.name}</del> } else { {switch.name} }
            <span class="sr-only">
              if is_on { " is on" } else { " is off" }
            </span>
            if change == :gains { <span class="delta gain">" gained"</span> }
            if change == :loses { <span class="delta loss">" lost"</span> }
          </button>
        </li>
      }
    </ul>
  </section>
}
