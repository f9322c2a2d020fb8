import ../drawing/chart_layout { Chart, bottom, height, left, right, top, width }
import ../rules/device { Device }
import ../rules/units { Amps, amps_text }

// Draws the curves of a path's devices, from the supply down, with their delays added.
pub view CurveChart(devices: List<Device>, faults: List<Amps>) {
  live chart = Chart(devices, faults)

  <figure>
    <svg viewBox="0 0 {width} {height}" role="img" aria-label="Trip time against current">
      <Grid chart={@chart}/>
      for i, amps in faults key i {
        if not @chart.shows(amps) { continue }
        x = @chart.amps.place(amps)
        <line class="marker" x1={x} x2={x} y1={top - 4.0} y2={bottom}/>
        if faults.size == 1 {
          <text class="marker-label" x={x} y={top - 9.0}>{amps_text(amps)}</text>
        }
      }
      for depth, device in devices {
        <g class="level-{depth % 6}">
          <polyline points={@chart.line(device, faults).map(((x, y)) => "{x},{y}").join(" ")}/>
          for i, (x, y) in faults.filter_map(amps => @chart.spot(device, amps)) key i {
            <circle class="crossing" cx={x} cy={y} r="4.5"/>
          }
        </g>
      }
    </svg>
    <figcaption>
      for depth, device in devices { <span class="level-{depth % 6}">{device.name}</span> }
    </figcaption>
  </figure>
}

view Grid(chart: Chart) {
  <g class="amps-axis">
    for tick in chart.amps.ticks() {
      <line class.major={tick.is_labeled} x1={tick.at} x2={tick.at} y1={top} y2={bottom}/>
      if tick.is_labeled {
        <text x={tick.at} y={bottom + 16.0}>
          if tick.value < 1000 { "{tick.value}\u{a0}A" } else { "{tick.value / 1000}\u{a0}kA" }
        </text>
      }
    }
  </g>
  <g class="time-axis">
    for tick in chart.time.ticks() {
      <line class.major={tick.is_labeled} x1={left} x2={right} y1={tick.at} y2={tick.at}/>
      if tick.is_labeled {
        <text x={left - 6.0} y={tick.at + 4.0}>"{F64(tick.value) / 1000.0}\u{a0}s"</text>
      }
    }
  </g>
}
