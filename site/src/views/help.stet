import widgets/dialog
import ../rules/margins { Verdict }
import ./verdict { VerdictIcon }

table meaning(verdict: Verdict) -> Str {
  :not_cleared  => "No device above the fault sees it, so it's at risk."
  :out_of_order => "The upper device acts first or at the same moment, or only it sees the fault."
  :no_backup    => "Only one of the devices above the fault sees it, so it's at risk."
  :too_close    => "The order is right, but the gap is less than the margin."
  :unchecked    => "The current is beyond an entered curve, and the page doesn't guess."
  :below_pickup => "The upper device is a relay that doesn't see the fault. This isn't a flag."
  :clear        => "The upper device waits for at least the margin."
}

pub view Help(on.close) {
  <dialog.Dialog style.width="40rem" aria-label="How it works" on.close={on.close()}>
    <div class="stack">
      <h2 tabindex="-1" autofocus>"How it works"</h2>
      <p>
        "A fault's current flows through every device between it and the supply, and they all start "
        "timing at once. The first to open cuts off everyone behind it, so that should be the nearest."
      </p>
      <p>
        "A device's time is its curve at that current, plus its delay. Every pair above a fault is "
        "checked at each current that you enter, and at no others."
      </p>
      <p>
        "A breaker's curve is either points or a relay's settings. A relay doesn't see a fault at or "
        "below its pickup. Its instantaneous element, if it has one, opens it in a fixed time from a "
        "given current up, unless its curve plus its delay is sooner."
      </p>
      <ul class="findings">
        for verdict in Verdict.all {
          <li>
            <VerdictIcon verdict={verdict}/>
            <span><b>"{verdict.label}. "</b>{meaning(verdict)}</span>
          </li>
        }
      </ul>
      <p>
        "Delays are proposed from the ends inward. Each breaker gets the shortest of its steps that "
        "waits for all below it. One that's locked, or in no pair with two times, is left alone. "
        "One that isn't fully checked against every device below it is never shortened, and "
        "one isn't slowed for a pair that it can't put in order, except to keep that gap from shrinking. "
        "Nor is one slowed past the step at which its instantaneous element takes over."
      </p>
      <h3>"Try this in the example"</h3>
      <ol>
        <li>"Pick the 1,100\u{a0}A fault on Orchard Lane, and see who goes dark."</li>
        <li>"Apply the proposed delays, and watch it again."</li>
        <li>"Drag Harbor feeder onto Ridge Road, and see why delays can't mend that."</li>
      </ol>
      <p class="hint">
        "This is for learning. It leaves out curve tolerances, reclosing, transformers and local "
        "generation, so don't set real equipment by it alone."
      </p>
      <button class="primary" on.click={on.close()}>"Close"</button>
    </div>
  </dialog.Dialog>
}
