import widgets/tooltips { Tooltips }
import ./state/focus
import ./views/crowd { Crowd }
import ./views/headline { Headline }
import ./views/person_panel { PersonPanel }
import ./views/switch_list { SwitchList }
import ./views/top_bar { TopBar }
import ./views/trail_view { Trail }

view Page() {
  <div class="app">
    <TopBar/>
    <SwitchList/>
    if focus.center is some(center) {
      <main>
        <Headline center={center}/>
        <Crowd center={center}/>
        <section class="sheet"><Trail/></section>
      </main>
      <aside id="panel"><PersonPanel center={center}/></aside>
    }
    <Tooltips/>
  </div>
}
