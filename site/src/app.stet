import ./views/details { Details }
import ./views/map { NetworkMap }

view Page() {
  <main class="flow">
    <h1>"Which Breaker Trips First"</h1>
    <NetworkMap/>
    <Details/>
  </main>
}
