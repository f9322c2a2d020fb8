import ./curve { Curve }
import ./device { Device }
import ./helpers { breaker, fuse, village }

test "the nearest device wins, and the next one up is its backup" {
  race = Race(village(), 2, 800)
  expect race.winner() == Finisher { at: 2, time: 50 }
  expect race.backup() == Finisher { at: 1, time: 300 }
  expect [0, 1, 2, 3, 4, 5].filter(at => race.is_dark(village(), at)) == [2]
  expect race.needless_outage(village()) == 0
}

test "a slow fuse loses to its feeder, and its neighbors go dark too" {
  race = Race(village(), 3, 900)
  expect race.winner()?.at == 1 and race.backup()?.at == 3
  expect [0, 1, 2, 3, 4, 5].filter(at => race.is_dark(village(), at)) == [1, 2, 3]
  expect race.needless_outage(village()) == 110
}

test "in a tie both open, and the upper one decides the outage" {
  race = Race(village(), 5, 700)
  expect race.opens(4) and race.opens(5) and not race.opens(0)
  expect race.needless_outage(village()) == 10_000
}

test "a device whose curve doesn't reach the current sits out" {
  short = Device { ..fuse(1, 10), curve: Curve.through([(100, 10), (400, 10)]) }
  network = Network([(0, breaker(0, 0)), (1, short)])
  expect Race(network, 1, 500).winner()?.at == 0 and Race(network, 1, 500).backup() is none
  expect Race(network, 1, 500).unchecked == [1]
  expect Race(network, 1, 50).winner() is none and Race(network, 1, 50).unchecked == [0, 1]
}
