import json
import ./helpers { breaker, fuse }

test "a breaker adds its delay to its curve, and a fuse has only its curve" {
  expect breaker(1, 300).trip_time(500) == 400
  expect fuse(1, 70).trip_time(500) == 70
  expect breaker(1, 300).trip_time(10_001) is none
}

test "only an unlocked breaker has a choice of delays" {
  expect breaker(1, 300).choices().size == 11
  expect breaker(1, 300, is_locked: true).choices() == [300]
  expect fuse(1, 70).choices() == [0]
}

test "new steps move the setting to the nearest of them" {
  delay = Delay { steps: [0, 300], chosen: 300 }
  expect delay.with_steps([0, 250, 500]).chosen == 250
  expect delay.with_steps([100, 300, 900]).chosen == 300
}

test "a saved delay that's off its steps isn't read" {
  expect json.try_decode<Delay>(`{"steps":[0,100],"chosen":100}`) is not none
  expect json.try_decode<Delay>(`{"steps":[0,100],"chosen":50}`) is none
}
