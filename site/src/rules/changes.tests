import ./advice { Advice }
import ./helpers {
  RelaySprout, advice_above, breaker, grown, grown_with_relays, village, with_devices,
}
import ./margins { check_all }

test "a change that's applied alone goes to its own breaker, though all have one name" {
  network = with_devices(village(), (_, device) => Device { ..device, name: "Main" })
  delays = Advice(network, Margins {}).changes
    .map(change => change.applied_to(network).devices.map(device => device.delay()))
  expect delays == [[600, 500, 0, 0, 0, 0], [600, 200, 0, 0, 200, 0], [800, 200, 0, 0, 0, 0]]
}

test "on any network, the listed changes add up to the proposal" (sprouts: [RelaySprout; 7]) {
  var network = grown_with_relays(sprouts)
  advice = Advice(network, Margins {})
  for change in advice.changes { network = change.applied_to(network) }

  expect network == advice.proposed
}

test "on any network, a change names just the devices whose pairs it would spoil alone" (
  sprouts: [RelaySprout; 7],
) {
  network = if each(true, false) {
    grown_with_relays(sprouts)
  } else {
    grown(sprouts.map(it => it.sprout))
  }

  before = check_all(network, Margins {})
  for change in Advice(network, Margins {}).changes {
    after = check_all(change.applied_to(network), Margins {})
    var ids = List<Int>()
    for i, was in before {
      is_worse = if was.verdict.is_flagged {
        was.gap is some(old_gap) and after[i].gap is some(new_gap) and new_gap < old_gap
      } else {
        after[i].verdict.is_flagged
      }

      if is_worse {
        ids.extend([was.pair.upper, was.pair.lower].map(at => network.devices[at].id))
      }
    }

    others = network.devices.filter(device => device.id != change.id and ids.has(device.id))
    expect change.waits_for == others.map(device => device.name)
  }
}

test "two devices with one name are both waited for" {
  advice = advice_above([0, 1, 2].map(id => Device { ..breaker(id, 0), name: "Main" }), 100)
  expect advice.changes.map(it => it.waits_for.join(", ")) == ["Main, Main", "Main", ""]
}

test "where every flag can be cleared, going row by row ends where the whole list does" (
  sprouts: [RelaySprout; 5],
) {
  var network = grown_with_relays(sprouts)
  advice = Advice(network, Margins {})
  if advice.flags_left > 0 { return }
  for _ in advice.changes {
    next = Advice(network, Margins {}).changes.first_where(it => it.waits_for.is_empty())
      else panic("a row is left, and doesn't wait")
    network = next.applied_to(network)
  }

  expect network == advice.proposed
}
