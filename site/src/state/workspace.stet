// The study that's open, and what follows from it.
import storage
import extra/undo
import widgets/toasts
import ../rules/advice { Advice }
import ../rules/device { Device }
import ../rules/editing
import ../rules/example { example }
import ../rules/margins { Margins, check_all }
import ../rules/network { Network, keeps_locks }
import ../rules/report
import ../rules/study { Study }

const storage_key = "study"

var history = undo.History<Study>.new(max_steps: 200)

// Once another tab has changed the study, an Undo here would erase its work.
live store = storage.slot(storage_key, example(), on.outside_change: @history.clear())

pub live is_unreadable = @store.is_unreadable
pub live can_undo = @history.can_undo()
pub live can_redo = @history.can_redo()

pub live study = @store.value
pub live network = @study.network
pub live checks = check_all(@network, @study.margins)
pub live findings = report.findings(@network, @checks)
pub live troubled_faults = report.troubled_faults(@findings)
pub live totals = report.tally(@findings)
pub live advice = Advice(@network, @study.margins)

pub fn saved_text() -> Text? { Storage.get(:local, storage_key) }

pub fn set_margins(margins: Margins) { set_study(Study { ..@study, margins }) }

pub fn change_device(id: Int, change: fn(edit Device)) {
  var device = @network.device(id) else return
  var changed = copy @network
  was_locked = device.is_locked()
  change(edit device)

  // Such a change would be refused below. This finds the slip before anyone clicks on it.
  proved require device.is_locked() or not was_locked

  if editing.update(edit changed, device) {
    set_network(changed)
  } else {
    toasts.show("{device.name} is locked, so it wasn't changed.", kind: :warning)
  }
}

// A claim in app.stet lets only a lock's switch use this.
pub fn set_lock(id: Int, is_locked: Bool) {
  var changed = copy @network
  editing.set_lock(edit changed, id, is_locked)
  replace_study(Study { ..@study, network: changed })
}

pub fn set_network(changed: Network) {
  proved require keeps_locks(@network, changed)

  set_study(Study { ..@study, network: changed })
}

// Every other edit comes through here, so a handler that could take a lock off, or alter a locked
// setting, fails its proof.
pub fn set_study(changed: Study) {
  proved require keeps_locks(@network, changed.network)

  replace_study(changed)
}

// Another study brings its own locks. A claim in app.stet stops an edit from using this.
pub fn replace_study(changed: Study) {
  if changed == @study { return }
  @history.record(@study)
  @store.set(changed)
}

pub fn undo_change() {
  var restored = copy @study
  if @history.undo(edit restored) { @store.set(restored) }
}

pub fn redo_change() {
  var restored = copy @study
  if @history.redo(edit restored) { @store.set(restored) }
}
