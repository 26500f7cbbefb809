// Every switch and link at once, with the picked person's blocking chain drawn over them.
import page { Rect }
import extra/gestures { Motion }
import extra/zoomable { Zoom, Zoomable }
import extra/zoomable/zoom { Extent }
import ../rules/census { reach }
import ../rules/layout { Card, Point, Wire, box_height, box_width, lay_out }
import ../rules/sample { share }
import ../rules/switch { Id }
import ../rules/words { link_text, people_count }
import ../state/counts
import ../state/focus
import ../state/workspace

// A small map is given this much room, so that it isn't blown up to fill the page.
const least_width = 780
const narrowest_frame = 250
const longest_label = 18

pub view LinkMap() {
  var zoom = Zoom()
  live layout = lay_out(workspace.board)
  live width = max(@layout.width, least_width)

  // Far enough to show the boxes at full size, even on a phone.
  live most_zoom = max(8.0, F64(@width) / F64(narrowest_frame))
  live name = focus.person.first_name()

  // A box that's clicked gets the focus too, but doesn't match :focus-visible.
  fn show_focused_box(id: Id) {
    box = page.rect(".node:focus-visible .box") else return
    frame = page.rect(".zoomable-frame") else return
    buttons = page.rect(".zoomable-buttons") else return
    if is_inside(box, frame) and not box.overlaps(buttons) { return }

    // This is like dragging the box to the middle, so it stops at the map's edges.
    dx = frame.x - box.x + (frame.width - box.width) / 2.0
    dy = frame.y - box.y + (frame.height - box.height) / 2.0
    (across, down) = (Extent(frame.width, frame.width), Extent(frame.height, frame.height))
    @zoom.follow(Motion { x: 0.0, y: 0.0, dx, dy }, across, down, @zoom.scale)

    // The frame may be only partly in the window.
    Window.scroll_into_view("box-{id}")
  }

  <ul class="key">
    <li><span class="sample"></span>"The switch on the left must be on"</li>
    <li><span class="sample must-be-off"></span>"must be off"</li>
    <li><span class="sample blocking"></span>"blocks {@name}"</li>
    <li><span class="sample-lamp"></span>"on for {@name}"</li>
  </ul>
  <Zoomable label="Map of the switches" most={@most_zoom} zoom={edit @zoom}>
    <svg
      class.wide={@layout.width > 5 * @layout.height}
      viewBox="{(@layout.width - @width) / 2} 0 {@width} {@layout.height}"
      role="group"
      aria-label="Switches and their links"
    >
      for index, wire in @layout.wires key index { <Line wire={wire}/> }
      for card in @layout.cards key card.switch.id {
        <Node card={card} on.focus={show_focused_box(card.switch.id)}/>
      }
    </svg>
  </Zoomable>
}

fn is_inside(inner: Rect, outer: Rect) -> Bool {
  outer.x <= inner.x <= outer.x + outer.width - inner.width
    and outer.y <= inner.y <= outer.y + outer.height - inner.height
}

view Line(wire: Wire) {
  owner = workspace.board.find(wire.owner) else return

  <path
    class="wire must-be-{wire.link.must_be.name}"
    class.on-route={focus.route.any(switch => switch.id == wire.owner)}
    class.blocking={focus.chain.any(
      step => step.switch.id == wire.owner and step.rule == :link(wire.link)
    )}
    d={path_through(wire.points)}
  >
    <title>"{owner.name} is on only if {link_text(workspace.board, wire.link)}"</title>
  </path>
}

fn path_through(points: [Point]) -> Text {
  var path = "M{points[0].x} {points[0].y}"
  for i in 1..points.size {
    (from, to) = (points[i - 1], points[i])
    bend = (from.x + to.x) / 2
    path += " C{bend} {from.y} {bend} {to.y} {to.x} {to.y}"
  }

  path
}

view Node(card: Card, on.focus) {
  live id = card.switch.id
  live count = reach(counts.census, @id)

  <g
    id="box-{@id}"
    class="node"
    class.central={focus.center?.id == @id}
    class.blocking={focus.chain.any(step => step.switch.id == @id)}
    class.is-on={counts.census[focus.person.id].on.has(@id)}
    transform="translate({card.corner.x} {card.corner.y})"
    role="button"
    tabindex="0"
    aria-label="{card.switch.name}, {people_count(@count)}"
    on.focus={on.focus()}
    on.click={focus.center_on(@id)}
    on.keydown.enter={focus.center_on(@id)}
    on.keydown.space.prevent={focus.center_on(@id)}
  >
    <rect class="box" width={box_width} height={box_height} rx="8"/>
    <text class="name" x="10" y="18">{shortened(card.switch.name)}</text>
    <circle class="lamp" cx={box_width - 12} cy="13" r="4"/>
    <rect class="track" x="10" y="30" width="90" height="5" rx="2.5"/>
    <rect class="reached" x="10" y="30" width={share(@count) * 0.9} height="5" rx="2.5"/>
    <text class="count" x={box_width - 8} y="37">{@count.with_commas()}</text>
  </g>
}

fn shortened(name: Str) -> Text {
  if name.char_count() <= longest_label { return name }
  var text = ""
  for letter in name.chars {
    if text.char_count() == longest_label - 2 { break }
    text.push_char(letter)
  }

  "{text}…"
}

expect path_through([Point { x: 0, y: 5 }, Point { x: 20, y: 9 }]) == "M0 5 C10 5 10 9 20 9"
expect shortened("Media pipeline") == "Media pipeline"
expect shortened("Übermäßig langer Name") == "Übermäßig langer…"
