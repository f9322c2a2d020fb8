// Races the devices that carry one fault, to find which opens and who loses power.
import ./margins { Margins, Pair, Verdict, check, is_beyond }
import ./network { Network }
import ./units { Amps }

pub data Finisher { at: Size, time: Int }

// `finishers` has the fastest first. The devices whose curves don't reach the current are
// `unchecked`, and any of them might really be faster. Those that are `below_pickup` never open.
pub data Race {
  section: Size,
  amps: Amps,
  finishers: List<Finisher>,
  unchecked: List<Size>,
  below_pickup: List<Size>,
}

pub fn Race.new(network: Network, section: Size, amps: Amps) -> Race {
  require section < network.size()
  claim result.section == section and result.amps == amps
  claim every at in result.unchecked { network.feeds(at, section) }
  claim every it in result.finishers {
    network.feeds(it.at, section) and network.devices[it.at].trip_time(amps) == it.time
  }

  claim every at in 0..network.size() {
    result.unchecked.has(at)
      == (network.feeds(at, section) and is_beyond(network.devices[at], amps))
  }

  claim every at in result.below_pickup { network.feeds(at, section) }
  claim every at in 0..network.size() {
    result.below_pickup.has(at)
      == (network.feeds(at, section) and network.devices[at].curve.is_below_pickup(amps))
  }

  claim every at in 0..network.size() {
    if network.feeds(at, section) and network.devices[at].trip_time(amps) is some(time) {
      result.finishers.has(Finisher { at, time })
    }
  }

  // In a tie both devices open, so the one nearer the supply comes first, as it sets the outage.
  claim every later in 0..result.finishers.size {
    every earlier in 0..later { is_ahead(result.finishers[earlier], result.finishers[later]) }
  }

  var finishers = List<Finisher>(), unchecked = List<Size>(), below_pickup = List<Size>()
  path = network.path(section)
  for i, at in path {
    invariant finishers.all_distinct(it => it.at)
    invariant every it in finishers { path[..i].has(it.at) }

    // Each device that's done is in one of the lists.
    invariant every done in path[..i] {
      if is_beyond(network.devices[done], amps) { unchecked.has(done) }
    }

    invariant every done in path[..i] {
      if network.devices[done].curve.is_below_pickup(amps) { below_pickup.has(done) }
    }

    invariant every done in path[..i] {
      if network.devices[done].trip_time(amps) is some(time) {
        finishers.has(Finisher { at: done, time })
      }
    }

    match network.devices[at].trip_time(amps) {
      some(time) => finishers.push(Finisher { at, time })
      none if network.devices[at].curve.is_below_pickup(amps) => below_pickup.push(at)
      none => unchecked.push(at)
    }
  }

  finishers.sort_by(it => (it.time, it.at))
  Race { section, amps, finishers, unchecked, below_pickup }
}

spec fn is_ahead(a: Finisher, b: Finisher) -> Bool {
  a.time < b.time or (a.time == b.time and a.at < b.at)
}

pub fn Race.winner(self) -> Finisher? { @finishers.first() }

// The device that clears the fault if the winner fails to open.
pub fn Race.backup(self) -> Finisher? { @finishers.get(1) }

pub fn Race.risk(self) -> Verdict? {
  if not @unchecked.is_empty() { return none }
  match @finishers.size {
    0 => Verdict.not_cleared
    1 if not @below_pickup.is_empty() => Verdict.no_backup
    else => none
  }
}

pub fn Race.time_of(self, at: Size) -> Int? { @finishers.first_where(it => it.at == at)?.time }

pub fn Race.opens(self, at: Size) -> Bool {
  @winner() is some(winner) and @time_of(at) == winner.time
}

pub fn Race.is_dark(self, network: Network, section: Size) -> Bool {
  @winner() is some(winner) and winner.at <= section < network.branch_end(winner.at)
}

pub fn Race.customers_off(self, network: Network) -> Int {
  winner = @winner() else return 0
  network.customers_behind(winner.at)
}

// Returns how many customers would have kept their power if the nearest device had won.
pub fn Race.needless_outage(self, network: Network) -> Int {
  claim if @winner() is some(winner) and network.feeds(winner.at, @section) {
    result == range_list(0, network.size()).sum(at => between(network, winner.at, @section, at))
  }

  winner = @winner() else return 0
  network.customers_behind(winner.at) - network.customers_behind(@section)
}

// A section's customers, if they're behind `upper` but not behind `lower`.
spec fn between(network: Network, upper: Size, lower: Size, at: Int) -> Int {
  network.customers_if(network.feeds(upper, at) and not network.feeds(lower, at), at)
}

// A device opens if it carries the fault, and no other that does is sooner.
spec fn trips(network: Network, section: Size, amps: Amps, at: Int) -> Bool {
  network.feeds(at, section)
    and network.devices[at].trip_time(amps) is some(time)
    and every other in 0..network.size() {
      if network.feeds(other, section) and network.devices[other].trip_time(amps) is some(rival) {
        time <= rival
      }
    }
}

// A section loses power if any device between it and the supply opens.
spec fn loses_power(network: Network, section: Size, amps: Amps, at: Int) -> Bool {
  opaque

  any top in 0..network.size() {
    trips(network, section, amps, top) and network.feeds(top, at)
  }
}

pub proof fn the_right_sections_go_dark(network: Network, section: Size, amps: Amps) {
  require section < network.size()

  spec race = Race(network, section, amps)

  claim every at in 0..network.size() { race.opens(at) == trips(network, section, amps, at) }
  claim every at in 0..network.size() {
    race.is_dark(network, at) == loses_power(network, section, amps, at)
  }

  // The harm: a fault is never shown as cleared while its own section still has power.
  claim if race.winner() is not none { race.is_dark(network, section) }
}

pub proof fn outages_add_up(network: Network, section: Size, amps: Amps) {
  require section < network.size()

  spec race = Race(network, section, amps)
  spec sections = range_list(0, network.size())

  claim race.customers_off(network)
    == sections.sum(at => network.customers_if(loses_power(network, section, amps, at), at))
  claim race.needless_outage(network) == sections.sum(
    at => network.customers_if(
      loses_power(network, section, amps, at) and not network.feeds(section, at),
      at,
    )
  )
  claim 0 <= race.needless_outage(network) <= race.customers_off(network) <= network.customers()

  the_right_sections_go_dark(network, section, amps)
  if race.winner() is some(winner) {
    prove network.feeds(winner.at, section)
    prove every at in sections {
      loses_power(network, section, amps, at) == network.feeds(winner.at, at)
    }

    prove race.needless_outage(network)
      == sections.sum(at => between(network, winner.at, section, at))
  }
}

spec fn sees(network: Network, section: Size, amps: Amps, at: Int) -> Bool {
  network.feeds(at, section) and not network.devices[at].curve.is_below_pickup(amps)
}

pub spec fn is_all_checked(network: Network, section: Size, amps: Amps) -> Bool {
  every top in 0..=section {
    if network.feeds(top, section) { not is_beyond(network.devices[top], amps) }
  }
}

pub proof fn risks_are_right(network: Network, section: Size, amps: Amps) {
  require section < network.size()

  spec race = Race(network, section, amps)
  spec is_checked = is_all_checked(network, section, amps)
  spec is_seen = any at in 0..=section { sees(network, section, amps, at) }
  spec is_seen_twice = any lower in 0..=section {
    any upper in 0..lower {
      sees(network, section, amps, lower) and sees(network, section, amps, upper)
    }
  }

  spec has_two = any upper in 0..section { network.feeds(upper, section) }

  claim (race.risk() == Verdict.not_cleared) == (is_checked and not is_seen)
  claim (race.risk() == Verdict.no_backup)
    == (is_checked and has_two and is_seen and not is_seen_twice)
  claim if race.risk() is some(risk) { risk is :not_cleared | :no_backup }
  claim if race.risk() == Verdict.not_cleared { race.customers_off(network) == 0 }

  // The harm: a relay is never shown to open at or below its pickup.
  claim every at, device in network.devices {
    if device.curve is :relay(relay) and amps <= relay.pickup { not race.opens(at) }
  }
}

pub proof fn the_backup_is_next(network: Network, section: Size, amps: Amps) {
  require section < network.size()

  spec race = Race(network, section, amps)

  claim if race.backup() is some(backup) {
    race.winner() is some(winner) and backup.at != winner.at and race.finishers.has(backup)
  }

  claim every other in race.finishers {
    race.winner() == other or (race.backup() is some(backup) and backup.time <= other.time)
  }
}

// The harm: a fault whose pairs are all shown as clear never cuts off more than its own branch.
pub proof fn clear_faults_trip_the_nearest(
  network: Network,
  margins: Margins,
  section: Size,
  amps: Amps,
) {
  require section < network.size()
  require every upper in 0..section {
    if network.feeds(upper, section) {
      check(network, margins, Pair { section, amps, lower: section, upper }).verdict == :clear
    }
  }

  claim if Race(network, section, amps).winner() is some(winner) { winner.at == section }
}
