// Puts another study in place of the open one, or gives that one as a file.
import browser
import json
import widgets/dialog
import widgets/toasts
import ../rules/example { example }
import ../rules/sheet { settings_sheet }
import ../rules/study { Study }
import ../rules/town { town }
import ./workspace

pub fn download() {
  Files.download(File([json.pretty(json.encode(workspace.study))], "{workspace.study.title}.json"))
}

pub fn download_sheet() {
  Files.download(File([settings_sheet(workspace.network)], "{workspace.study.title} settings.csv"))
}

pub fn download_unreadable() {
  text = workspace.saved_text() else return
  Files.download(File([text], "Unreadable study.json"))
}

pub action open(file: File) {
  queue if running

  text = await Files.read_text(file) else return refuse("it isn't text")
  study = json.decode_strict<Study>(text) catch e {
    // The error's own text leaves out an unknown name that isn't a plain word, but its path has it.
    return refuse(if e.path.is_empty() { "{e}" } else { "\"{e.path}\": {e.reason}" })
  }

  ask_to_switch(study)
}

fn refuse(reason: Str) {
  toasts.show(
    "That file isn't a study that this page can open: {reason}",
    kind: :error,
    duration: 12s,
  )
}

// The browser keeps one study for all of its tabs, and Undo doesn't outlast a reload.
pub action ask_to_switch(study: Study) {
  queue if running

  if would_lose_work(study) {
    agrees = await dialog.confirm(
      "Replace {workspace.study.title}?",
      detail: "This browser keeps one study, for all of its tabs. To keep this one, cancel and download it first.",
      accept: "Replace",
      is_destructive: true,
    )
    if not agrees { return }
  }

  switch_to(study)
}

pub fn switch_to(study: Study) {
  if study != workspace.study {
    toasts.show("Opened {study.title}. Undo brings back what you had.")
  }

  workspace.replace_study(study)
}

pub fn would_lose_work(next: Study) -> Bool {
  not [next, example(), town(), Study.blank()].has(workspace.study)
}
