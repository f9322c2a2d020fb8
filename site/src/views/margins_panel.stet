// Every pair at every fault, and the margins that they're held to.
import extra/data_table { column }
import ../rules/margins { Margin, Margins, Verdict }
import ../rules/report { Finding }
import ../rules/units { Seconds, amps_text, seconds_text }
import ../state/selection
import ../state/typing { StudyInput }
import ../state/workspace
import ./verdict { VerdictIcon }

type MarginSeconds = Seconds
  where 0.001 <= it <= 10_000, "Enter a margin from 0.001 to 10,000\u{a0}s."

pub view MarginsPanel() {
  live columns = [
    column("section", "Fault on"),
    column("fault.amps", "Current", also_shows: ["current_unit"]),
    column("lower", "Should act first"),
    column("upper", "Should wait"),
    // The page heads a pair's gap "Margin", and its margin "Needs".
    column("gap", "Margin", also_shows: ["time_unit"]),
    column("margin", "Needs", also_shows: ["time_unit"]),
    column("verdict", "Result", options: Verdict.all.map(it => data_table.FilterOption {
      value: it.name,
      label: it.label,
    })),
  ]
  live table =
    data_table.table(workspace.findings, row => row.id, @columns, default_sort: "verdict")

  <div class="stack">
    <div class="row">
      <MarginField
        label="Margin after a breaker (s)"
        margin={workspace.study.margins.after_breaker}
        on.change={workspace.set_margins(Margins {
          ..workspace.study.margins,
          after_breaker: value,
        })}
      />
      <MarginField
        label="Margin after a fuse (s)"
        margin={workspace.study.margins.after_fuse}
        on.change={workspace.set_margins(Margins { ..workspace.study.margins, after_fuse: value })}
      />
    </div>
    <data_table.DataTable
      table={@table}
      label="Margins"
      cell={Cell}
      empty="There are no pairs yet. Nest one device under another, and give it a fault current."
    />
  </div>
}

view MarginField(label: Str, margin: Margin, on.change: Margin) {
  seconds: MarginSeconds = Seconds.units(margin)

  <label>
    {label}
    <StudyInput
      inputmode="decimal"
      value={seconds}
      stored="{seconds}"
      on.change={on.change(value.units)}
    />
  </label>
}

view Cell(row: Finding, field: Text) {
  match field {
    "section" => <button class="link" on.click={selection.choose_fault(row.fault)}>
      {row.section}
    </button>
    "fault.amps" => "{amps_text(row.fault.amps)}"
    "lower" => "{row.lower}"
    "upper" => "{row.upper else "–"}"
    "gap" => "{row.gap.map(it => seconds_text(it.units)) else "–"}"
    "margin" => "{row.margin.map(it => seconds_text(it.units)) else "–"}"
    else => <span class="labeled-icon">
      <VerdictIcon verdict={row.verdict}/>{row.verdict.label}
    </span>
  }
}
