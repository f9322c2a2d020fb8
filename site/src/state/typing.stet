// Takes back typing, in one field at a time. A browser has one history for all of a page's fields,
// so its own undo can change a field that nobody is in, or go back past what was entered.
//
// In a field that edits the study, Ctrl+Z goes back to the stored value in one step. Other fields,
// such as Search, hold nothing but typing, and have a step for each run of it.
import browser
import extra/undo

// Use this for every text field that edits the study. `stored` is what the study has for it.
pub view StudyInput(stored: Str, ...input) {<input data-stored={stored} .../>}

// A StudyInput's value. `shown` is how the field spells it, such as "0.25" for a stored "0.250".
data StudyValue { stored: Text, shown: Text }

// `value` is none unless the field is a StudyInput. Edits of one kind in a row, such as
// "insertText", are one step.
data Typing {
  field: Element,
  value: StudyValue?,
  history: undo.History<Text>,
  last_edit: Text = "",
}

// Whether a field with this text has just what the study has, with no typing on top.
fn Typing.matches_study(self, text: Str) -> Bool { @value is some(value) and value.shown == text }

var typings = List<Typing>()

// This is for the page's `beforeinput`.
pub fn before_edit(handle: EventHandle) {
  change = browser.event_of(handle)?.as<InputEvent>() else return

  // These come from the browser's menus, and from keys in a dialog that has no handler for them.
  if change.input_type is "historyUndo" | "historyRedo" {
    change.prevent_default()
    _ = if change.input_type == "historyUndo" { offer_undo() } else { offer_redo() }
    return
  }

  (at, text) = focused_typing() else return
  if @typings[at].last_edit != change.input_type { @typings[at].history.record(text) }
  @typings[at].last_edit = change.input_type
}

// This is for Enter and for leaving a field, after which the study has the typing or has refused
// it.
pub fn finish() {
  @typings.retain(typing => typing.field.is_connected and typing.value is none)
  for edit typing in @typings { typing.last_edit = "" }
}

// Whose an undo or a redo is. A field keeps one even if it has no step to take, so that a press too
// many in Search doesn't change the study.
pub type Owner = field | study

// Takes back the focused field's typing, if the undo is the field's.
pub fn offer_undo() -> Owner {
  (at, text) = focused_typing() else return :study
  if @typings[at].matches_study(text) {
    // Once the study is undone, the next redo is the study's too.
    finish()
    return :study
  }

  take_back(at, text)
  :field
}

// Puts back the typing that was taken back, if the redo is the field's.
pub fn offer_redo() -> Owner {
  (at, text) = focused_typing() else return :study
  if @typings[at].matches_study(text) and not @typings[at].history.can_redo() { return :study }
  put_back(at, text)
  :field
}

fn take_back(at: Size, text: Str) {
  if @typings[at].value is some(value) {
    @typings[at].history.clear()
    @typings[at].history.record(value.shown)
  }

  var earlier: Text = text
  if @typings[at].history.undo(edit earlier) { retype(at, text, earlier) }
}

fn put_back(at: Size, text: Str) {
  var later: Text = text
  if @typings[at].history.redo(edit later) { retype(at, text, later) }
}

// Returns the focused field's place in `typings`, and its text. It starts afresh if the stored
// value has changed.
fn focused_typing() -> (Size, Text)? {
  (field, text) = try focused_field()
  stored = field.get_attribute("data-stored")
  @typings.retain(typing => typing.value?.stored == stored or not typing.field.is_same_node(field))
  if @typings.find_where(typing => typing.field.is_same_node(field)) is some(at) {
    return (at, text)
  }

  value = stored.map(it => study_value(field, text, it))
  @typings.push(Typing { field, value, history: undo.History<Text>.new() })
  (@typings.size - 1, text)
}

// A field's `text` before any typing is its spelling of the stored value, unless it was refused and
// has stayed there. Most fields mark that as invalid. The field that adds a fault doesn't, but it
// stores nothing of its own, so any text in it is left over.
fn study_value(field: Element, text: Str, stored: Str) -> StudyValue {
  is_marked_invalid = field.matches(":invalid, [aria-invalid=true]")
  should_be_empty = stored.is_empty()
  StudyValue { stored, shown: if is_marked_invalid or should_be_empty { stored } else { text } }
}

fn focused_field() -> (Element, Text)? {
  field = try document.active_element
  if field.as<HTMLTextAreaElement>() is some(area) { return (field, area.value) }
  input = try field.as<HTMLInputElement>()
  if input.selection_start is none { none } else { (field, input.value) }
}

// Types over just the part that differs, as a person would. The field's handlers then hear of it,
// and the caret is left there.
fn retype(at: Size, from: Str, to: Str) {
  field = @typings[at].field
  @typings[at].last_edit = ""
  if from == to { return }

  head = from.common_prefix(to)
  tail = from[head.size..].common_suffix(to[head.size..])
  (start, end) = (head.utf16_size(), from.utf16_size() - tail.utf16_size())
  middle = to[head.size..to.size - tail.size]
  if field.as<HTMLInputElement>() is some(input) {
    input.set_selection_range(start, end)
    _ = document.exec_command(:insert_text, middle)
  } else if field.as<HTMLTextAreaElement>() is some(area) {
    // That command goes a line at a time, and would take many seconds over a long curve. So this
    // sets the text, and deletes a space after it for the handlers to hear.
    area.set_range_text("{middle} ", start, end, selection_mode: :end)
    _ = document.exec_command(:delete)
  }
}
