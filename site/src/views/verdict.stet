// A verdict has the same icon and color wherever it's shown.
import icons { Icon }
import ../rules/margins { Verdict }

pub table tone(verdict: Verdict) -> Literal {
  :not_cleared  => "danger"
  :out_of_order => "danger"
  :no_backup    => "warning"
  :too_close    => "warning"
  :unchecked    => "muted"
  :below_pickup => "muted"
  :clear        => "success"
}

pub view VerdictIcon(verdict: Verdict) {
  <span class="verdict-icon {tone(verdict)}" role="img" aria-label={verdict.label}>
    match verdict {
      :not_cleared => <Icon name={icons.flame}/>
      :out_of_order => <Icon name={icons.circle_x}/>
      :no_backup => <Icon name={icons.shield_off}/>
      :too_close => <Icon name={icons.triangle_alert}/>
      :unchecked => <Icon name={icons.circle_help}/>
      :below_pickup => <Icon name={icons.circle_minus}/>
      :clear => <Icon name={icons.circle_check}/>
    }
  </span>
}
