// The study that's open, and what follows from it.
import storage
import ../rules/example { example }
import ../rules/margins { Margins, check_all }
import ../rules/report
import ../rules/study { Study }

live store = storage.slot("study", example())

pub live study = @store.value
pub live network = @study.network
pub live checks = check_all(@network, @study.margins)
pub live findings = report.findings(@network, @checks)
pub live troubled_faults = report.troubled_faults(@findings)
pub live totals = report.tally(@findings)

pub fn set_margins(margins: Margins) { set_study(Study { ..@study, margins }) }

pub fn set_study(changed: Study) { @store.set(changed) }
