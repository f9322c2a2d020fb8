// Finds the delays that a proposal would shorten, if more had been checked.
import ./margins { unchecked_below }
import ./proposal { unheld_delays }
import ./regrading { Regrading }
import ./units { Millis }

// A breaker that would be shortened, but isn't fully checked against the devices in `to_check`.
pub data Hold { key id: Int, name: Text, delay: Millis, to_check: List<Text> }

pub fn holds_of(regrading: Regrading) -> List<Hold> {
  present = regrading.present
  unheld = unheld_delays(present, regrading.margins)
  var holds = List<Hold>()
  for at, device in present.devices {
    delay = device.delay()
    if unheld[at] >= delay or regrading.shift(at) != 0 { continue }
    to_check = unchecked_below(present, at).map(lower => present.devices[lower].name)
    holds.push(Hold { id: device.id, name: device.name, delay, to_check })
  }

  holds
}
