// A radial network, kept as an outline. Each device is followed by all that it feeds, which are
// deeper than it. So a branch is a run of positions, and no loop can be written down.
import json { Json }
import ./device { Device, has_same_settings }
import ./units { Millis }

// A device at depth 0 is fed straight from the supply.
pub type Network { pub readonly devices: List<Device>, pub readonly depths: List<Size> }
  where devices.size == depths.size and is_outline(depths) and has_unique_ids(devices)

pub Network is Json

fn is_outline(depths: [Size]) -> Bool {
  claim result == every at, depth in depths {
    if at == 0 { depth == 0 } else { depth <= depths[at - 1] + 1 }
  }

  for at, depth in depths {
    if depth > (if at == 0 { 0 } else { depths[at - 1] + 1 }) { return false }
  }

  true
}

fn has_unique_ids(devices: [Device]) -> Bool {
  claim result == devices.all_distinct(device => device.id)

  Set.of(devices.map(device => device.id)).size == devices.size
}

// Takes the rows of an outline, each with its depth.
pub fn Network.new(rows: [(Size, Device)]) -> Network {
  Network { devices: rows.map(row => row.1), depths: rows.map(row => row.0) }
}

pub fn Network.size(self) -> Size { @devices.size }

pub fn Network.position(self, id: Int) -> Size? { @devices.find_where(device => device.id == id) }

pub fn Network.device(self, id: Int) -> Device? { @devices[try @position(id)] }

// Whether power to the section at `section` passes through the device at `top`.
pub spec fn Network.feeds(self, top: Int, section: Int) -> Bool {
  0 <= top <= section < @depths.size
    and every at in top + 1..=section { @depths[at] > @depths[top] }
}

// Returns the position just past the branch that begins at `top`.
pub fn Network.branch_end(self, top: Size) -> Size {
  require top < @size()
  claim top < result <= @size()
  claim every section in 0..@size() { @feeds(top, section) == (top <= section < result) }

  for at in top + 1..@size() {
    if @depths[at] <= @depths[top] { return at }
  }

  @size()
}

// Returns the devices that carry a fault in this section, from the supply down to its own.
pub fn Network.path(self, section: Size) -> List<Size> {
  require section < @size()
  claim every top in result { @feeds(top, section) }
  claim every top in 0..@size() {
    if @feeds(top, section) { result.has(top) }
  }

  claim every later in 0..result.size {
    every earlier in 0..later { result[earlier] < result[later] }
  }

  var path = List<Size>()
  for top in 0..=section {
    if section < @branch_end(top) { path.push(top) }
  }

  path
}

// The outline and the diagram are drawn from this, so its claims tie `feeds` to what people see.
pub fn Network.parent(self, at: Size) -> Size? {
  require at < @size()
  claim (result is none) == (@depths[at] == 0)
  claim if result is some(parent) { parent < at and @depths[parent] == @depths[at] - 1 }
  claim every top in 0..at {
    @feeds(top, at) == (result is some(parent) and @feeds(top, parent))
  }

  @depths[..at].find_last_where(depth => depth < @depths[at])
}

// One section's part in a total of customers.
pub spec fn Network.customers_if(self, is_counted: Bool, at: Int) -> Int {
  if is_counted and 0 <= at < @devices.size { @devices[at].customers } else { 0 }
}

// Returns how many customers lose power when the device at `top` opens.
pub fn Network.customers_behind(self, top: Size) -> Int {
  require top < @size()
  claim result == range_list(0, @size()).sum(at => @customers_if(@feeds(top, at), at))

  @devices[top..@branch_end(top)].sum(device => device.customers)
}

pub fn Network.customers(self) -> Int {
  claim result == range_list(0, @size()).sum(at => @customers_if(true, at))

  @devices.sum(device => device.customers)
}

pub fn Network.with_delays(self, delays: [Millis]) -> Network {
  proved require delays.size == @size()
  proved require every at in 0..@size() { @devices[at].choices().has(delays[at]) }
  claim result.depths == @depths
  claim every at in 0..@size() { result.devices[at] == @devices[at].with_delay(delays[at]) }

  devices = List.filled_by(@size(), at => @devices[at].with_delay(delays[at]))
  Network { devices, depths: @depths }
}

pub fn Network.devices_on_path(self, section: Size) -> List<Device> {
  @path(section).map(at => @devices[at])
}

// Each device that was locked, and hasn't been removed, is still locked and has the settings that
// it had.
pub spec fn keeps_locks(was: Network, now: Network) -> Bool {
  every before in was.devices {
    every after in now.devices {
      if before.is_locked() and after.id == before.id {
        after.is_locked() and has_same_settings(before, after)
      }
    }
  }
}
