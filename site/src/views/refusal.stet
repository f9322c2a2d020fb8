import widgets/toasts

// The click that leaves a field may take its form away, along with any message in it.
pub fn report_if_refused(typed: Str, mistake: Str?) {
  reason = mistake else return
  toasts.show("“{typed}” wasn't entered. {reason}", kind: :warning, duration: 8s)
}
