// A relay's settings, to read and to edit.
import ../rules/entry { RelayEntry, write_dial }
import ../rules/relay { Relay }
import ../rules/standard_curves { Shape }
import ../rules/units { amps_text }

pub view RelaySummary(relay: Relay) {
  <dl class="relay-summary both-columns">
    <div><dt>"Relay"</dt><dd>{relay.shape.label}</dd></div>
    <div><dt>"Pickup"</dt><dd>{amps_text(relay.pickup)}</dd></div>
    <div><dt>"Time dial"</dt><dd>{write_dial(relay.dial)}</dd></div>
    if relay.instantaneous is some(element) {
      <div>
        <dt>"Instantaneous"</dt>
        <dd>{element.setting_text()}</dd>
      </div>
    }
  </dl>
}

pub view RelayFields(edit entry: RelayEntry) {
  <div class="relay-fields">
    <label>
      "Shape"
      <select value={edit @entry.shape}>
        for choice in Shape.all {
          if choice != :fuse { <option value={choice.name}>{choice.label}</option> }
        }
      </select>
    </label>
    <label>"Pickup (A)"<input autofocus inputmode="numeric" value={edit @entry.pickup}/></label>
    <label>"Time dial"<input inputmode="decimal" value={edit @entry.dial}/></label>
    <label>
      <input type="checkbox" role="switch" checked={edit @entry.has_element}/>
      "Instantaneous element"
    </label>
    if @entry.has_element {
      <label>
        "Instantaneous current (A)"<input inputmode="numeric" value={edit @entry.element_amps}/>
      </label>
      <label>
        "Instantaneous time (s)"<input inputmode="decimal" value={edit @entry.element_time}/>
      </label>
    }
  </div>
}
