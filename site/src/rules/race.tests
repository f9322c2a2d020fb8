import ./curve { Curve }
import ./device { Device }
import ./helpers { Sprout, breaker, fuse, grown, village }

test "the nearest device wins, and the next one up is its backup" {
  race = Race(village(), 2, 800)
  expect race.winner() == Finisher { at: 2, time: 50 }
  expect race.backup() == Finisher { at: 1, time: 300 }
  expect [0, 1, 2, 3, 4, 5].filter(at => race.is_dark(village(), at)) == [2]
  expect race.needless_outage(village()) == 0
}

test "a slow fuse loses to its feeder, and its neighbors go dark too" {
  race = Race(village(), 3, 900)
  expect race.winner()?.at == 1 and race.backup()?.at == 3
  expect [0, 1, 2, 3, 4, 5].filter(at => race.is_dark(village(), at)) == [1, 2, 3]
  expect race.needless_outage(village()) == 110
}

test "in a tie both open, and the upper one decides the outage" {
  race = Race(village(), 5, 700)
  expect race.opens(4) and race.opens(5) and not race.opens(0)
  expect race.needless_outage(village()) == 10_000
}

test "a device whose curve doesn't reach the current sits out" {
  short = Device { ..fuse(1, 10), curve: Curve.through([(100, 10), (400, 10)]) }
  network = Network([(0, breaker(0, 0)), (1, short)])
  expect Race(network, 1, 500).winner()?.at == 0 and Race(network, 1, 500).backup() is none
  expect Race(network, 1, 500).unchecked == [1]
  expect Race(network, 1, 50).winner() is none and Race(network, 1, 50).unchecked == [0, 1]
}

test "nobody loses power in a race that no device can be timed in" {
  race = Race(village(), 2, 50)
  expect race.customers_off(village()) == 0 and race.needless_outage(village()) == 0
}

test "on any network, the outage is what's left when power is followed from the supply" (
  sprouts: [Sprout; 8],
  is_high: Bool,
) {
  network = grown(sprouts)
  for section in 0..network.size() {
    race = Race(network, section, if is_high { 5000 } else { 500 })
    dark = unreached(network, race.finishers.map(it => it.at).filter(at => race.opens(at)))
    needless = dark.filter(at => not unreached(network, [section]).has(at))
    for at in 0..network.size() { expect race.is_dark(network, at) == dark.has(at) }
    expect race.customers_off(network) == dark.sum(at => 2.pow(at))
    expect race.needless_outage(network) == needless.sum(at => 2.pow(at))
  }
}

// Goes down the outline, remembering whether there's power at each depth.
fn unreached(network: Network, open: [Size]) -> List<Size> {
  var has_power: List<Bool> = [true], dark = List<Size>()
  for at, depth in network.depths {
    has_power.truncate(depth + 1)
    has_power.push(has_power[depth] and not open.has(at))
    if not has_power[depth + 1] { dark.push(at) }
  }

  dark
}
