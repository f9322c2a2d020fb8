import json
import ./helpers { breaker, fuse, relay_breaker }
import ./standard_curves { standard_curve }

test "a breaker adds its delay to its curve, and a fuse has only its curve" {
  expect breaker(1, 300).trip_time(500) == 400
  expect fuse(1, 70).trip_time(500) == 70
  expect breaker(1, 300).trip_time(10_001) is none
}

test "only an unlocked breaker has a choice of delays" {
  expect breaker(1, 300).choices().size == 11
  expect breaker(1, 300, is_locked: true).choices() == [300]
  expect fuse(1, 70).choices() == [0]
}

test "new steps move the setting to the nearest of them" {
  delay = Delay { steps: [0, 300], chosen: 300 }
  expect delay.with_steps([0, 250, 500]).chosen == 250
  expect delay.with_steps([100, 300, 900]).chosen == 300
}

test "a saved delay that's off its steps isn't read" {
  expect json.try_decode<Delay>(`{"steps":[0,100],"chosen":100}`) is not none
  expect json.try_decode<Delay>(`{"steps":[0,100],"chosen":50}`) is none
}

test "a relay adds its delay to its curve, and none makes it see its pickup" {
  expect relay_breaker(1, 200, 300).trip_time(2000) == 450
  expect relay_breaker(1, 200, 300).trip_time(200) is none
}

test "an instantaneous element acts from its current up, with no delay" {
  device = relay_breaker(1, 200, 200, Element { amps: 5000, time: 50 })
  expect device.trip_time(4999) == 256 and not device.is_instant(4999)
  expect device.trip_time(5000) == 50 and device.is_instant(5000)
}

test "an element gives way to a sooner curve, and doesn't reach beyond it" {
  device = relay_breaker(1, 200, 0, Element { amps: 5000, time: 50 })
  expect device.trip_time(6000) == 47 and not device.is_instant(6000)
  expect device.trip_time(6001) is none and not device.is_instant(6001)
}

test "a relay that's made a fuse has its shape's points, and a saved fuse can't be a relay" {
  device = relay_breaker(1, 200, 300, Element { amps: 5000, time: 50 })
  expect device.with_kind(:fuse).curve == standard_curve(:very_inverse, 200, 0.1)
  expect json.try_decode<Device>(json.encode(device)) == device
  expect json.try_decode<Device>(json.encode(device).replace(`"breaker"`, `"fuse"`)) is none
}
