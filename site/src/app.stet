import widgets/tooltips { Tooltips }
import ./state/focus
import ./views/crowd { Crowd }
import ./views/details { Details }
import ./views/headline { Headline }
import ./views/side_panel { SidePanel }
import ./views/switch_list { SwitchList }
import ./views/top_bar { TopBar }

view Page() {
  <div class="app">
    <TopBar/>
    <SwitchList/>
    if focus.center is some(center) {
      <main>
        <Headline center={center}/>
        <Crowd center={center}/>
        <Details/>
      </main>
      <SidePanel center={center}/>
    }
    <Tooltips/>
  </div>
}
