import widgets/dialog
import widgets/toasts
import widgets/tooltips
import ./state/files
import ./state/presses
import ./state/typing
import ./state/undo_keys
import ./state/workspace
import ./views/curve_dialog { CurveDialog }
import ./views/delay_fields { LockSwitch }
import ./views/details { Details }
import ./views/map { NetworkMap }
import ./views/outline { Outline }
import ./views/proposal_panel { ProposalPanel }
import ./views/top_bar { TopBar }

// Only opening another study, or a lock's own switch, may go around set_study, which keeps the
// locks.
claim never uses workspace.replace_study except [
  workspace.set_study,
  workspace.set_lock,
  files.switch_to,
]

claim never uses workspace.set_lock except [LockSwitch]

// Nor may any code write the saved study for itself.
claim never uses Storage.set except [
  workspace.replace_study,
  workspace.undo_change,
  workspace.redo_change,
]

// A study with someone's work in it is only replaced once they've agreed.
claim before files.switch_to(_) {
  files.would_lose_work returned false or dialog.confirm returned true
}

view Page() {
  <main
    on.keydown={undo_keys.press(event)}
    on.beforeinput={typing.before_edit(event.handle)}
    on.change={typing.finish()}
    on.focusout={typing.finish()}
    on.pointerdown={presses.down(event)}
    on.pointerup={presses.up(event)}
  >
    <TopBar/>
    <div class="sidebar"><Outline/><ProposalPanel/></div>
    <div class="stage"><NetworkMap/><Details/></div>
    <CurveDialog/>
    <dialog.ConfirmDialog/>
    <toasts.ToastList/>
    <tooltips.Tooltips/>
  </main>
}
