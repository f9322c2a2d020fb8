// Lists a proposal as a change to each breaker, which can be applied by itself.
import ./device { Device }
import ./margins { Margins }
import ./network { Network, keeps_locks }
import ./proposal { is_regrading, spoils_no_pair }
import ./reasons { reason, unchecked_with }
import ./regrading { Regrading }
import ./units { Millis }
import ./waiting { is_free, some_change_is_free, spoiling_is_foreseen, waits_for }

// `unchecked_with` names the devices in series with this one that the proposal couldn't allow for.
// `waits_for` names the other device of each pair that this change would spoil if it came first.
pub data Change {
  key id: Int,
  name: Text,
  from: Millis,
  to: Millis,
  reason: Text,
  unchecked_with: List<Text>,
  waits_for: List<Text>,
}

pub spec fn describes(change: Change, before: Device, after: Device) -> Bool {
  change.id == before.id
    and change.name == before.name
    and change.from == before.delay()
    and change.to == after.delay()
    and change.from != change.to
}

// Whether its breaker is there, and may take its delay.
pub fn Change.fits(self, network: Network) -> Bool {
  network.device(@id) is some(device) and device.choices().has(@to)
}

// `alone` is the network with this change made, and no other.
spec fn Change.leads_to(self, network: Network, alone: Network) -> Bool {
  is_regrading(network, alone) and every at, device in network.devices {
    if device.id == @id { alone.devices[at].delay() == @to } else { alone.devices[at] == device }
  }
}

pub spec fn Change.waits_just_if_it_spoils(self, network: Network, margins: Margins) -> Bool {
  every alone: Network {
    if @leads_to(network, alone) {
      @waits_for.is_empty() == spoils_no_pair(network, alone, margins)
    }
  }
}

// Makes this change without the others, which is only safe if it waits for none of them.
pub fn Change.applied_to(self, network: Network) -> Network {
  require @fits(network)

  // The harm: no other device is touched, whatever its name, and nor is any other setting.
  claim @leads_to(network, result) and keeps_locks(network, result)

  delays = network.devices.map(device => if device.id == @id { @to } else { device.delay() })
  network.with_delays(delays)
}

pub fn changes_of(regrading: Regrading) -> List<Change> {
  spec present = regrading.present
  spec proposed = regrading.proposed

  claim every at, device in present.devices {
    proposed.devices[at] == device
      or any change in result { describes(change, device, proposed.devices[at]) }
  }

  claim every change in result {
    any at in 0..present.size() { describes(change, present.devices[at], proposed.devices[at]) }
  }

  claim result.all_distinct(change => change.id)
  claim every change in result { change.waits_just_if_it_spoils(present, regrading.margins) }
  claim result.is_empty() or any change in result { change.waits_for.is_empty() }

  proof some_change_is_free(regrading)
  changed_positions(regrading).map(at => change_at(regrading, at))
}

// The deepest come first.
fn changed_positions(regrading: Regrading) -> List<Size> {
  claim result.all_distinct(at => at)
  claim every at: Size {
    result.has(at) == (at < regrading.size() and regrading.shift(at) != 0)
  }

  List
    .filled_by(regrading.size(), at => Size(at))
    .filter(at => regrading.shift(at) != 0)
    .sorted_by(at => -Int(regrading.present.depths[at]))
}

fn change_at(regrading: Regrading, at: Size) -> Change {
  require at < regrading.size()

  spec before = regrading.present.devices[at]

  claim result.id == before.id and result.name == before.name
  claim result.from == before.delay() and result.to == regrading.proposed.devices[at].delay()
  claim result.waits_for.is_empty() == is_free(regrading, at)
  claim result.waits_just_if_it_spoils(regrading.present, regrading.margins)

  devices = regrading.present.devices
  change = Change {
    id: devices[at].id,
    name: devices[at].name,
    from: devices[at].delay(),
    to: regrading.proposed.devices[at].delay(),
    reason: reason(regrading, at),
    unchecked_with: unchecked_with(regrading, at).map(other => devices[other].name),
    waits_for: waits_for(regrading, at).map(other => devices[other].name),
  }

  proof a_free_change_spoils_nothing(regrading, at, change)
  change
}

proof fn a_free_change_spoils_nothing(regrading: Regrading, at: Size, change: Change) {
  spec present = regrading.present

  require at < regrading.size()
  require change.id == present.devices[at].id
  require change.to == regrading.proposed.devices[at].delay()

  claim every alone: Network {
    if change.leads_to(present, alone) {
      is_free(regrading, at) == spoils_no_pair(present, alone, regrading.margins)
    }
  }

  prove every alone: Network {
    if change.leads_to(present, alone) {
      is_free(regrading, at) == spoils_no_pair(present, alone, regrading.margins)
    }
  } by {
    if change.leads_to(present, alone) { spoiling_is_foreseen(regrading, at, alone) }
  }
}
