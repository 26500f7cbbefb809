import icons { Icon }
import widgets/tooltips { Tooltips }
import ./state/focus
import ./views/crowd { Crowd }
import ./views/headline { Headline }
import ./views/person_panel { PersonPanel }
import ./views/switch_list { SwitchList }
import ./views/trail_view { Trail }

view Page() {
  <div class="app">
    <header class="top">
      <span class="logo"><Icon name={icons.toggle_left}/>"Why is this feature off?"</span>
    </header>
    <SwitchList/>
    if focus.center is some(center) {
      <main>
        <Headline center={center}/>
        <Crowd center={center}/>
        <section class="sheet"><Trail/></section>
      </main>
      <aside id="panel"><PersonPanel center={center}/></aside>
    }
    <Tooltips/>
  </div>
}
