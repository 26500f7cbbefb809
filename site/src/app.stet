import widgets/tooltips { Tooltips }
import ./state/focus
import ./views/crowd { Crowd }
import ./views/details { Details }
import ./views/headline { Headline }
import ./views/person_panel { PersonPanel }
import ./views/switch_list { SwitchList }
import ./views/top_bar { TopBar }

view Page() {
  <div class="app">
    <TopBar/>
    <SwitchList/>
    if focus.center is some(center) {
      <main>
        <Headline center={center}/>
        <Crowd center={center}/>
        <Details/>
      </main>
      <aside id="panel"><PersonPanel center={center}/></aside>
    }
    <Tooltips/>
  </div>
}
