// The tabs under the diagram.
import widgets/tabs
import ../state/selection { Tab }
import ../state/workspace
import ./device_panel { DevicePanel }
import ./margins_panel { MarginsPanel }
import ./race_panel { RacePanel }

pub view Details() {
  <section class="panel details" aria-label="Details">
    <header>
      <tabs.Tabs
        id="details"
        aria-label="Details"
        items={Tab.all}
        selected={selection.tab}
        on.select={selection.show(value)}
      >
        view label(tab) { {tab.label} }
      </tabs.Tabs>
      <Totals/>
    </header>
    <tabs.Panel id="details">
      match selection.tab {
        :race => if selection.race is some(race) {
          <RacePanel race={race}/>
        } else {
          <p class="empty">"There's nothing to race yet. Give a device a fault current."</p>
        }
        :device => if selection.device is some(device) {
          <DevicePanel device={device} key={device.id}/>
        } else {
          <p class="empty">"There are no devices yet. Add one in the feeder outline."</p>
        }
        :margins => <MarginsPanel/>
      }
    </tabs.Panel>
  </section>
}

view Totals() {
  totals = workspace.totals

  <p class="totals" role="status">
    <span class="badge" class.danger={totals.flagged > 0}>"{totals.flagged} flagged"</span>
    <span class="badge" class.warning={totals.unchecked > 0}>"{totals.unchecked} unchecked"</span>
    <span class="badge" class.success={totals.clear > 0}>"{totals.clear} clear"</span>
    if totals.below_pickup > 0 {
      <span class="badge">"{totals.below_pickup} below pickup"</span>
    }
    if totals.at_risk > 0 { <span class="badge danger">"{totals.at_risk} at risk"</span> }
  </p>
}
