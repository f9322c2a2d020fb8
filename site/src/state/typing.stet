// Takes back typing, in one field at a time. A browser has one history for all of a page's fields,
// so its own undo can change a field that nobody is in, or go back past what was entered.
//
// A field that edits the study gives its stored value as `data-entered`, and Ctrl+Z takes it back
// to that in one step. Other fields, such as Search, hold nothing but typing.
import browser
import extra/undo

// `entered` is `stored` as the field spells it, such as "0.25" for "0.250". Edits of one kind in a
// row, such as "insertText", are one step.
data Typing {
  field: Element,
  stored: Text?,
  entered: Text?,
  history: undo.History<Text>,
  last_edit: Text = "",
}

var typings = List<Typing>()

// This is for the page's `beforeinput`.
pub fn before_edit(handle: EventHandle) {
  change = browser.event_of(handle)?.as<InputEvent>() else return

  // These come from the browser's menus, and from keys in a dialog that has no handler for them.
  if change.input_type is "historyUndo" | "historyRedo" {
    change.prevent_default()
    _ = if change.input_type == "historyUndo" { take_back() } else { put_back() }
    return
  }

  (at, text) = focused_typing() else return
  if @typings[at].last_edit != change.input_type { @typings[at].history.record(text) }
  @typings[at].last_edit = change.input_type
}

// This is for Enter and for leaving a field, after which the study has the typing or has refused
// it.
pub fn finish() {
  @typings.retain(typing => typing.field.is_connected and typing.stored is none)
  for edit typing in @typings { typing.last_edit = "" }
}

// Returns false if the key is the study's, since the focus is in no field or in one that's entered.
pub fn take_back() -> Bool {
  (at, text) = focused_typing() else return false
  if @typings[at].entered is some(entered) {
    if text == entered {
      finish()
      return false
    }

    @typings[at].history.clear()
    @typings[at].history.record(entered)
  }

  var earlier = copy text
  if @typings[at].history.undo(edit earlier) { retype(at, text, earlier) }
  true
}

// Returns false as take_back does, unless there's typing to put back.
pub fn put_back() -> Bool {
  (at, text) = focused_typing() else return false
  var later = copy text
  if not @typings[at].history.redo(edit later) { return @typings[at].entered != text }
  retype(at, text, later)
  true
}

// Returns the focused field's place in `typings`, and its text. It starts afresh if the stored
// value has changed.
fn focused_typing() -> (Size, Text)? {
  (field, text) = try focused_field()
  stored = field.get_attribute("data-entered")
  @typings.retain(typing => typing.stored == stored or not typing.field.is_same_node(field))
  if @typings.find_where(typing => typing.field.is_same_node(field)) is some(at) {
    return (at, text)
  }

  // Text that was refused stays in its field, but hasn't been entered.
  is_refused = stored == "" or field.matches(":invalid, [aria-invalid=true]")
  entered: Text? = if stored is none or is_refused { stored } else { text }
  @typings.push(Typing { field, stored, entered, history: undo.History<Text>.new() })
  (@typings.size - 1, text)
}

fn focused_field() -> (Element, Text)? {
  field = try document.active_element
  if field.as<HTMLTextAreaElement>() is some(area) { return (field, area.value) }
  input = try field.as<HTMLInputElement>()
  if input.selection_start is none { none } else { (field, input.value) }
}

// Types over just the part that differs, as a person would. The field's handlers then hear of it,
// and the caret is left there.
fn retype(at: Size, from: Str, to: Str) {
  field = @typings[at].field
  @typings[at].last_edit = ""
  if from == to { return }

  head = from.common_prefix(to)
  tail = from[head.size..].common_suffix(to[head.size..])
  (start, end) = (head.utf16_size(), from.utf16_size() - tail.utf16_size())
  middle = to[head.size..to.size - tail.size]
  if field.as<HTMLInputElement>() is some(input) {
    input.set_selection_range(start, end)
    _ = document.exec_command(:insert_text, middle)
  } else if field.as<HTMLTextAreaElement>() is some(area) {
    // That command goes a line at a time, and would take many seconds over a long curve. So this
    // sets the text, and deletes a space after it for the handlers to hear.
    area.set_range_text("{middle} ", start, end, selection_mode: :end)
    _ = document.exec_command(:delete)
  }
}
