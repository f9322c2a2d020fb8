// A verdict has the same icon and color wherever it's shown.
import icons { Icon }
import ../rules/margins { Verdict }

pub table tone(verdict: Verdict) -> Literal {
  :out_of_order => "danger"
  :too_close    => "warning"
  :unchecked    => "muted"
  :below_pickup => "muted"
  :clear        => "success"
}

pub view VerdictIcon(verdict: Verdict) {
  <span class="verdict-icon {tone(verdict)}" role="img" aria-label={verdict.label}>
    match verdict {
      :out_of_order => <Icon name={icons.circle_x}/>
      :too_close => <Icon name={icons.triangle_alert}/>
      :unchecked => <Icon name={icons.circle_help}/>
      :below_pickup => <Icon name={icons.circle_minus}/>
      :clear => <Icon name={icons.circle_check}/>
    }
  </span>
}
