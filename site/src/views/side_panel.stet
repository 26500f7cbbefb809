import widgets/tabs
import ../rules/switch { Switch }
import ../state/focus { Panel }
import ./editor { Editor }
import ./person_panel { PersonPanel }

pub view SidePanel(center: Switch) {
  <aside>
    <div id="panel-top">
      <tabs.Tabs
        id="panel"
        aria-label="Side panel"
        items={Panel.all}
        selected={focus.panel}
        on.select={focus.show_panel(value)}
      >
        view label(panel) { {panel.label} }
      </tabs.Tabs>
    </div>
    <tabs.Panel id="panel">
      match focus.panel {
        :person => <PersonPanel center={center}/>
        :editor => <Editor switch={focus.edited else center}/>
      }
    </tabs.Panel>
  </aside>
}
