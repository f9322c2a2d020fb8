import json

// This is written out, since a round trip would still pass after people's files had stopped
// opening.
const saved = """
  \{"title":"Old","margins":\{"after_breaker":250,"after_fuse":120},"network":\{"devices":[
    \{"id":7,"name":"Main","kind":\{"type":"breaker","steps":[0,200],"chosen":200,"is_locked":true},
     "curve":\{"points":[\{"amps":100,"time":90},\{"amps":900,"time":40}]},
     "customers":3,"faults":[500,900]}],"depths":[0]}}
  """

test "a file that was saved earlier opens with its lock, margins, customers and faults" {
  study = json.decode_strict<Study>(saved)
  expect study.margins == Margins { after_breaker: 250, after_fuse: 120 }
  expect study.network.devices[0].is_locked() and study.network.devices[0].trip_time(900) == 240
  expect study.network.customers() == 3
  expect study.faults() == [Fault { device_id: 7, amps: 500 }, Fault { device_id: 7, amps: 900 }]
}

test "a file with a fault twice, no margin or a negative count isn't read" {
  (good, bad) = each(("[500,900]", "[500,500]"), (":120", ":0"), (":3,", ":-3,"))
  expect json.try_decode<Study>(saved.replace(good, bad)) is none
}
