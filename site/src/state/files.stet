// Puts another study in place of the open one, or gives that one as a file.
import browser
import json
import widgets/toasts
import ../rules/study { Study }
import ./workspace

pub fn download() {
  Files.download(File([json.pretty(json.encode(workspace.study))], "{workspace.study.title}.json"))
}

pub action open(file: File) {
  queue if running

  text = await Files.read_text(file) else return refuse("it isn't text")
  study = json.decode<Study>(text) catch e { return refuse("{e}") }
  switch_to(study)
}

fn refuse(reason: Str) {
  toasts.show(
    "That file isn't a study that this page can open: {reason}",
    kind: :error,
    duration: 12s,
  )
}

pub fn switch_to(study: Study) {
  if study != workspace.study {
    toasts.show("Opened {study.title}. Undo brings back what you had.")
  }

  workspace.replace_study(study)
}
