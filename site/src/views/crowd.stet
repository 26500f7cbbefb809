// A dot for each sample user. Each column has the ten people who share a rollout number, so a range
// is a band across the picture, and it's plain to see where two ranges fail to overlap.
import icons { Icon }
import ../rules/dots { Dot, dots_after, final_dots }
import ../rules/people { Person }
import ../rules/sample { everyone, people_per_number }
import ../rules/switch { Switch }
import ../rules/words { step_text }
import ../state/counts
import ../state/focus
import ../state/walk
import ../state/workspace
import ./ranges { Ranges }

const column_width = 10
const row_height = 20

pub view Crowd(center: Switch) {
  live dots = match walk.taken {
    some(taken) => dots_after(counts.census, focus.steps, taken)
    none => final_dots(counts.baseline_census, counts.census, center)
  }

  <section class="sheet crowd" aria-label="The sample users">
    <div class="head">
      <Caption/>
      <WalkButtons/>
    </div>
    <ChainButton center={center}/>
    <svg
      viewBox="0 0 1000 210"
      role="img"
      aria-label="A dot for each user, in order of rollout number"
    >
      for person in everyone {
        <circle
          class="dot {@dots[person.id].name}"
          cx={dot_x(person)}
          cy={dot_y(person)}
          r="5.4"
          role="presentation"
          data-tip="{person.name}, no. {person.number}"
          on.click={focus.pick(person.id)}
        />
      }
      <circle class="picked" cx={dot_x(focus.person)} cy={dot_y(focus.person)} r="9.5"/>
    </svg>
    <Ranges/>
    <Legend dots={@dots}/>
  </section>
}

fn dot_x(person: Person) -> Int { person.number * column_width - column_width / 2 }

// Every other column is half a row lower, which leaves room for larger dots.
fn dot_y(person: Person) -> Int {
  person.id % people_per_number * row_height + (2 - person.number % 2) * row_height / 2
}

// It always has two lines, so that the crowd stays still during a walk.
view Caption() {
  <p class="caption" role="status">
    match walk.taken {
      none => {
        <b>"{everyone.size.with_commas()} sample users"</b>
        <span>"Lined up by rollout number, which never changes"</span>
      }
      some(0) => {
        <b>"Start with everyone"</b>
        <span>"Each step applies one more rule"</span>
      }
      some(taken) => {
        step = focus.steps[taken - 1]
        <b>"Step {taken} of {focus.steps.size}: {step.switch.name}"</b>
        <span>{step_text(workspace.board, step)}</span>
      }
    }
  </p>
}

view WalkButtons() {
  <div class="walk">
    if walk.taken is not none {
      <button class="ghost small" on.click={walk.finish()}>"Show result"</button>
    }
    <button
      class="icon small"
      aria-label="Previous step"
      disabled={walk.taken == 0}
      on.click={walk.back()}
    >
      <Icon name={icons.chevron_left}/>
    </button>
    <button class="icon small" aria-label="Next step" on.click={walk.next()}>
      <Icon name={icons.chevron_right}/>
    </button>
    <button
      class="small play"
      on.click={if walk.play.running { walk.play.stop() } else { walk.play() }}
    >
      if walk.play.running {
        <Icon name={icons.pause}/>"Pause"
      } else {
        <Icon name={icons.play}/>"Follow the links"
      }
    </button>
  </div>
}

// It shows only where the side panel is below everything else.
view ChainButton(center: Switch) {
  live state = if counts.census[focus.person.id].on.has(center.id) { "on" } else { "off" }

  <button class="to-chain" on.click={focus.show_panel(:person)}>
    "Why is it {@state} for {focus.person.name}?"<Icon name={icons.arrow_down}/>
  </button>
}

view Legend(dots: [Dot]) {
  <ul class="key">
    for kind in Dot.all {
      count = dots.count(dot => dot == kind)
      if count > 0 {
        <li>
          <svg viewBox="-8 -8 16 16" aria-hidden="true">
            <circle class="dot {kind.name}" r="5.4"/>
          </svg>
          <span><b>{count.with_commas()}</b>" {legend_label(kind, dots)}"</span>
        </li>
      }
    }
  </ul>
}

// Those who gain a switch get it too, so beside them the others are said to keep it.
fn legend_label(kind: Dot, dots: [Dot]) -> Text {
  if kind == :has and dots.any(dot => dot is :gains | :loses) { "keep it" } else { kind.label }
}
