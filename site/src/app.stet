import icons { Icon }
import widgets/dialog
import widgets/shortcuts
import widgets/toasts
import widgets/tooltips { Tooltips }
import ./state/focus
import ./state/history
import ./state/press
import ./state/release
import ./state/store
import ./state/workspace
import ./views/checked_button
import ./views/crowd { Crowd }
import ./views/details { Details }
import ./views/headline { Headline }
import ./views/range_editor
import ./views/side_panel { SidePanel }
import ./views/switch_list { SwitchList }
import ./views/top_bar { TopBar }
import ./views/trial_report { TrialReport }
import ./rules/boards
import ./rules/one_switch

// An edit, a drag or an opened file can change only the trial. The release is changed just by
// Apply, by applying one switch, by starting over once that's confirmed, and by undoing or redoing.
claim never uses Storage.set except [store.save_trial, store.save_both]
claim never uses store.save_trial except [workspace.try_board, workspace.drag_range]

claim never uses store.save_both except [
  release.save_whole_trial,
  release.save_one_switch,
  release.start_over,
  history.go,
]

claim never uses boards.Boards.releasing except [
  release.save_whole_trial,
  one_switch.one_switch_step,
  release.start_over,
]

claim never uses release.save_whole_trial except [release.apply_whole_trial]
claim never uses release.apply_whole_trial except [checked_button.CheckedButton]
claim never uses one_switch.one_switch_step except [release.apply_one_switch]
claim never uses release.save_one_switch except [release.apply_one_switch]
claim never uses release.apply_one_switch except [checked_button.CheckedButton]
claim before release.start_over(_) { dialog.confirm returned true }

// Before either kind of Apply, the press is checked against what was shown as it began.
claim before release.apply_whole_trial() { press.should_act returned true }
claim before release.apply_one_switch(_) { press.should_act returned true }

// One switch is released without a yes only if it takes nothing that the report didn't count.
claim before release.save_one_switch(_, step) {
  step.unreported.is_empty() or store.confirm returned true
}

// A tab looks for another's save before each of its own, so as not to erase it unseen.
claim before Storage.set(_, _, _) { store.is_up_to_date returned true }

// Every question goes through the one function that checks for such a save once it's answered.
claim never uses dialog.confirm except [store.confirm]

view Page() {
  var listener = shortcuts.Listener()
  live commands = [
    shortcuts.Command { id: history.Direction.undo, label: "Undo", keys: "mod+z" },
    shortcuts.Command { id: history.Direction.redo, label: "Redo", keys: "mod+shift+z" },
  ]

  <div
    class="app"
    on.mouseup={range_editor.note_lift(event)}
    on.keydown={history.go(@listener.press(event, @commands) else return)}
  >
    <TopBar/>
    <SwitchList/>
    if focus.center is some(center) {
      <main>
        if store.is_unreadable {
          <p class="alert warning">
            "The switches last saved in this browser couldn’t be read, so they aren’t shown."
          </p>
        }
        <Headline center={center}/>
        <Crowd center={center}/>
        <Details center={center}/>
      </main>
      <SidePanel center={center}/>
    } else {
      <NoSwitches/>
    }
    <dialog.ConfirmDialog/>
    <toasts.ToastList class.raised={press.explain.running}/>
    <Tooltips/>
  </div>
}

view NoSwitches() {
  <main class="no-switches">
    <div class="sheet empty">
      <Icon name={icons.toggle_left}/>
      <h1>"There are no switches yet"</h1>
      <p>"Press “New switch” to add one, and you’ll see which of the sample users get it."</p>
    </div>
    if workspace.is_trying {
      <section id="details-sheet" class="sheet"><TrialReport/></section>
    }
  </main>
}
