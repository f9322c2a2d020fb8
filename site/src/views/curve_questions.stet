// What a curve's dialog asks before anything that's typed in it is lost.
import router
import widgets/dialog
import ../rules/curve_draft { Form }

fn discard_question(form: Form) -> Text { "Discard these {form.noun}?" }

// This holds up a reload, or leaving the page, for as long as it's awaited.
pub fn ask_before_leaving(form: Form) { await router.ask_before_leaving(discard_question(form)) }

pub fn agrees_to_discard(form: Form) -> Bool {
  await dialog.confirm(
    discard_question(form),
    accept: "Discard",
    decline: "Keep editing",
    is_destructive: true,
  )
}

pub fn agrees_to_leave_out(losses: List<Text>, form: Form) -> Bool {
  await dialog.confirm(
    "Save only the {form.noun} on show?",
    detail: losses.join(" "),
    accept: "Save anyway",
    decline: "Keep editing",
    is_destructive: true,
  )
}
