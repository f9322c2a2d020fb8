import ./helpers { RelaySprout, Sprout, fuse, grown, grown_with_relays, village }
import ./margins { Margins, check_all }

fn rows_of(network: Network) -> List<Finding> { findings(network, check_all(network, Margins {})) }

test "a fault is as bad as its worst pair" {
  expect tally(rows_of(village())) == Tally { flagged: 2, unchecked: 0, clear: 11 }
  troubled = troubled_faults(rows_of(village()))
  expect troubled.keys().map(fault => fault.amps) == [900, 700]
  expect troubled.values() == [:out_of_order, :out_of_order]
}

test "a current beyond the top device's curve is reported, though it has no pair" {
  lone = Network([(0, Device { ..fuse(0, 10), faults: [50, 500] })])
  expect rows_of(lone).map(row => (row.fault.amps, row.verdict)) == [(50, :unchecked)]
}

// The table knows a row by its id.
test "no two rows have the same id" (sprouts: [Sprout; 8]) {
  rows = rows_of(grown(sprouts))
  expect Set.of(rows.map(row => row.id)).size == rows.size
}

type Sight = blind | beyond | opens(Int)

// This and the model below follow README.md's rules, and share only the curve's time with the code.
fn sight_of(device: Device, amps: Amps) -> Sight {
  if device.curve is :relay(relay) and amps <= relay.pickup { return :blind }
  time = Int(device.curve.time_at(amps) else return :beyond) + device.delay()
  if device.curve is :relay(relay) and relay.instantaneous is some(it) and amps >= it.amps {
    return :opens(min(time, Int(it.time)))
  }

  :opens(time)
}

fn model_verdicts(path: [Device], amps: Amps) -> List<Verdict> {
  sights = path.map(device => sight_of(device, amps))
  var verdicts = List<Verdict>()
  for lower in 0..path.size {
    margin = if path[lower].kind is :fuse { 150 } else { 300 }
    for upper in 0..lower {
      verdicts.push(match (sights[upper], sights[lower]) {
        (:beyond, _) | (_, :beyond) => :unchecked
        (:blind, _) => :below_pickup
        (_, :blind) => :out_of_order
        (:opens(next), :opens(first)) if next <= first => :out_of_order
        (:opens(next), :opens(first)) => if next - first < margin { :too_close } else { :clear }
      })
    }
  }

  seeing = sights.count(it => it is :opens(_))
  if sights.has(:beyond) {
    if path.size == 1 { verdicts.push(:unchecked) }
  } else if seeing == 0 {
    verdicts.push(:not_cleared)
  } else if seeing == 1 and path.size >= 2 {
    verdicts.push(:no_backup)
  }

  verdicts
}

test "on any network of relays, each fault has the rows of a plain model" (
  sprouts: [RelaySprout; 7],
) {
  network = grown_with_relays(sprouts)
  rows = rows_of(network)
  expect Set.of(rows.map(row => row.id)).size == rows.size
  for at, device in network.devices {
    for amps in device.faults {
      found = rows.filter(row => row.fault == Fault { device_id: device.id, amps })
      expect found.map(row => row.verdict.name).sorted()
        == model_verdicts(network.devices_on_path(at), amps).map(it => it.name).sorted()
    }
  }
}
