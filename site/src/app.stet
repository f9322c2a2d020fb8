import ./state/selection
import ./views/map { NetworkMap }
import ./views/race_panel { RacePanel }

view Page() {
  <main class="flow">
    <h1>"Which Breaker Trips First"</h1>
    <NetworkMap/>
    if selection.race is some(race) { <div class="panel"><RacePanel race={race}/></div> }
  </main>
}
