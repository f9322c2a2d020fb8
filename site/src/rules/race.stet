// Races the devices that carry one fault, to find which opens and who loses power.
import ./margins { Margins, Pair, check }
import ./network { Network }
import ./units { Amps }

pub data Finisher { at: Size, time: Int }

// `finishers` has the fastest first. The devices whose curves don't reach the current are
// `unchecked`, and any of them might really be faster.
pub data Race { section: Size, amps: Amps, finishers: List<Finisher>, unchecked: List<Size> }

pub fn Race.new(network: Network, section: Size, amps: Amps) -> Race {
  require section < network.size()
  claim result.section == section and result.amps == amps
  claim every at in result.unchecked { network.feeds(at, section) }
  claim every it in result.finishers {
    network.feeds(it.at, section) and network.devices[it.at].trip_time(amps) == it.time
  }

  claim every at in 0..network.size() {
    result.unchecked.has(at)
      == (network.feeds(at, section) and network.devices[at].trip_time(amps) is none)
  }

  claim every at in 0..network.size() {
    if network.feeds(at, section) and network.devices[at].trip_time(amps) is some(time) {
      result.finishers.has(Finisher { at, time })
    }
  }

  // In a tie both devices open, so the one nearer the supply comes first, as it sets the outage.
  claim every later in 0..result.finishers.size {
    every earlier in 0..later { is_ahead(result.finishers[earlier], result.finishers[later]) }
  }

  var finishers = List<Finisher>(), unchecked = List<Size>()
  path = network.path(section)
  for i, at in path {
    invariant finishers.all_distinct(it => it.at)
    invariant every it in finishers { path[..i].has(it.at) }

    // Each device that's done is in one list or the other.
    invariant every done in path[..i] {
      if network.devices[done].trip_time(amps) is none { unchecked.has(done) }
    }

    invariant every done in path[..i] {
      if network.devices[done].trip_time(amps) is some(time) {
        finishers.has(Finisher { at: done, time })
      }
    }

    match network.devices[at].trip_time(amps) {
      some(time) => finishers.push(Finisher { at, time })
      none => unchecked.push(at)
    }
  }

  finishers.sort_by(it => (it.time, it.at))
  Race { section, amps, finishers, unchecked }
}

spec fn is_ahead(a: Finisher, b: Finisher) -> Bool {
  a.time < b.time or (a.time == b.time and a.at < b.at)
}

pub fn Race.winner(self) -> Finisher? { @finishers.first() }

// The device that clears the fault if the winner fails to open.
pub fn Race.backup(self) -> Finisher? { @finishers.get(1) }

pub fn Race.time_of(self, at: Size) -> Int? { @finishers.first_where(it => it.at == at)?.time }

pub fn Race.opens(self, at: Size) -> Bool {
  @winner() is some(winner) and @time_of(at) == winner.time
}

pub fn Race.is_dark(self, network: Network, section: Size) -> Bool {
  @winner() is some(winner) and winner.at <= section < network.branch_end(winner.at)
}

pub fn Race.customers_off(self, network: Network) -> Int {
  winner = @winner() else return 0
  network.customers_behind(winner.at)
}

// Returns how many customers would have kept their power if the nearest device had won.
pub fn Race.needless_outage(self, network: Network) -> Int {
  claim if @winner() is some(winner) and network.feeds(winner.at, @section) {
    result == range_list(0, network.size()).sum(at => between(network, winner.at, @section, at))
  }

  winner = @winner() else return 0
  network.customers_behind(winner.at) - network.customers_behind(@section)
}

// A section's customers, if they're behind `upper` but not behind `lower`.
spec fn between(network: Network, upper: Size, lower: Size, at: Int) -> Int {
  network.customers_if(network.feeds(upper, at) and not network.feeds(lower, at), at)
}

// A device opens if it carries the fault, and no other that does is sooner.
spec fn trips(network: Network, section: Size, amps: Amps, at: Int) -> Bool {
  network.feeds(at, section)
    and network.devices[at].trip_time(amps) is some(time)
    and every other in 0..network.size() {
      if network.feeds(other, section) and network.devices[other].trip_time(amps) is some(rival) {
        time <= rival
      }
    }
}

// A section loses power if any device between it and the supply opens.
spec fn loses_power(network: Network, section: Size, amps: Amps, at: Int) -> Bool {
  opaque

  any top in 0..network.size() {
    trips(network, section, amps, top) and network.feeds(top, at)
  }
}

pub proof fn the_right_sections_go_dark(network: Network, section: Size, amps: Amps) {
  require section < network.size()

  spec race = Race(network, section, amps)

  claim every at in 0..network.size() { race.opens(at) == trips(network, section, amps, at) }
  claim every at in 0..network.size() {
    race.is_dark(network, at) == loses_power(network, section, amps, at)
  }

  // The harm: a fault is never shown as cleared while its own section still has power.
  claim if race.winner() is not none { race.is_dark(network, section) }
}

pub proof fn outages_add_up(network: Network, section: Size, amps: Amps) {
  require section < network.size()

  spec race = Race(network, section, amps)
  spec sections = range_list(0, network.size())

  claim race.customers_off(network)
    == sections.sum(at => network.customers_if(loses_power(network, section, amps, at), at))
  claim race.needless_outage(network) == sections.sum(
    at => network.customers_if(
      loses_power(network, section, amps, at) and not network.feeds(section, at),
      at,
    )
  )
  claim 0 <= race.needless_outage(network) <= race.customers_off(network) <= network.customers()

  the_right_sections_go_dark(network, section, amps)
  if race.winner() is some(winner) {
    prove network.feeds(winner.at, section)
    prove every at in sections {
      loses_power(network, section, amps, at) == network.feeds(winner.at, at)
    }

    prove race.needless_outage(network)
      == sections.sum(at => between(network, winner.at, section, at))
  }
}

pub proof fn the_backup_is_next(network: Network, section: Size, amps: Amps) {
  require section < network.size()

  spec race = Race(network, section, amps)

  claim if race.backup() is some(backup) {
    race.winner() is some(winner) and backup.at != winner.at and race.finishers.has(backup)
  }

  claim every other in race.finishers {
    race.winner() == other or (race.backup() is some(backup) and backup.time <= other.time)
  }
}

// The harm: a fault whose pairs are all shown as clear never cuts off more than its own branch.
pub proof fn clear_faults_trip_the_nearest(
  network: Network,
  margins: Margins,
  section: Size,
  amps: Amps,
) {
  require section < network.size()
  require every upper in 0..section {
    if network.feeds(upper, section) {
      check(network, margins, Pair { section, amps, lower: section, upper }).verdict == :clear
    }
  }

  claim if Race(network, section, amps).winner() is some(winner) { winner.at == section }
}
