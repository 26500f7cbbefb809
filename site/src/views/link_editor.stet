import icons { Icon }
import widgets/menus
import ../rules/switch { Link, State, Switch }
import ../rules/words { loop_text }
import ../state/focus
import ../state/workspace

pub view LinkEditor(switch: Switch) {
  var problem = ""

  // A refusal is about the board as it was.
  task forget_problem {
    restart on workspace.board

    @problem = ""
  }

  fn add(link: Link) {
    workspace.try_link(switch.id, link) catch refusal {
      :circular(chain) = refusal else return
      @problem = "{switch.name} can’t depend on itself: {loop_text(chain)}."
    }
  }

  <section>
    <h3>"Other switches"</h3>
    <ul tabindex="-1">
      // This key is what stops a double click from removing two links. With it, the row that moves
      // up has buttons of its own, and Stet ignores a quick second press on another control.
      for link in switch.links key link.target {
        <LinkRow
          link={link}
          on.change={add(value)}
          on.remove={workspace.try_edit(switch.id, :unlink(link))}
        />
      }
    </ul>
    <div class="adders">
      <AddMenu switch={switch} kind="Prerequisite" must_be={:on} on.add={add(value)}/>
      <AddMenu switch={switch} kind="Exclusion" must_be={:off} on.add={add(value)}/>
    </div>
    if not @problem.is_empty() { <p class="problem" role="alert">{@problem}</p> }
  </section>
}

view LinkRow(link: Link, on.change: Link, on.remove) {
  target = workspace.board.find(link.target) else return

  <li>
    <button
      class="link switch-link"
      aria-label="Edit {target.name}"
      on.click={focus.start_editing(link.target)}
    >
      {target.name}
    </button>
    <span class="muted">"must be"</span>
    <div class="segmented">
      for must_be in State.all {
        <button
          class="small"
          aria-label="{target.name} must be {must_be.name}"
          aria-pressed={link.must_be == must_be}
          on.click={on.change(Link { ..link, must_be })}
        >
          {must_be.name}
        </button>
      }
    </div>
    <button
      class="ghost icon small"
      aria-label="Remove the link to {target.name}"
      on.click={on.remove()}
    >
      <Icon name={icons.x}/>
    </button>
  </li>
}

view AddMenu(switch: Switch, kind: Str, must_be: State, on.add: Link) {
  live others = workspace.board.listed()
    .filter(other => other.id != switch.id and not switch.links_to(other.id))

  <menus.Menu class="small" aria-label="Add {kind.lower_ascii()}" disabled={@others.is_empty()}>
    view label() { <Icon name={icons.plus}/>{kind} }
    for other in @others {
      <menus.MenuItem on.click={on.add(Link { target: other.id, must_be })}>
        {other.name}
      </menus.MenuItem>
    }
  </menus.Menu>
}
