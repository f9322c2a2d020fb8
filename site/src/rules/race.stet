// Races the devices that carry one fault, to find which opens and who loses power.
import ./margins { Margins, Pair, check }
import ./network { Network }
import ./units { Amps }

pub data Finisher { at: Size, time: Int }

// `finishers` has the fastest first. The devices whose curves don't reach the current are
// `unchecked`, and any of them might really be faster.
pub data Race { section: Size, amps: Amps, finishers: List<Finisher>, unchecked: List<Size> }

pub fn Race.new(network: Network, section: Size, amps: Amps) -> Race {
  require section < network.size()
  claim every it in result.finishers {
    network.feeds(it.at, section) and network.devices[it.at].trip_time(amps) == it.time
  }

  claim every at in 0..network.size() {
    result.unchecked.has(at)
      == (network.feeds(at, section) and network.devices[at].trip_time(amps) is none)
  }

  claim every at in 0..network.size() {
    if network.feeds(at, section) and network.devices[at].trip_time(amps) is some(time) {
      result.finishers.has(Finisher { at, time })
    }
  }

  // In a tie both devices open, so the one nearer the supply comes first, as it sets the outage.
  claim every later in 0..result.finishers.size {
    every earlier in 0..later {
      is_no_later(result.finishers[earlier], result.finishers[later])
    }
  }

  var finishers = List<Finisher>(), unchecked = List<Size>()
  path = network.path(section)
  for i, at in path {
    invariant every done in path[..i] {
      if network.devices[done].trip_time(amps) is some(time) {
        finishers.has(Finisher { at: done, time })
      }
    }

    match network.devices[at].trip_time(amps) {
      some(time) => finishers.push(Finisher { at, time })
      none => unchecked.push(at)
    }
  }

  finishers.sort_by(it => (it.time, it.at))
  Race { section, amps, finishers, unchecked }
}

spec fn is_no_later(a: Finisher, b: Finisher) -> Bool {
  a.time < b.time or (a.time == b.time and a.at <= b.at)
}

pub fn Race.winner(self) -> Finisher? { @finishers.first() }

// The device that clears the fault if the winner fails to open.
pub fn Race.backup(self) -> Finisher? { @finishers.get(1) }

pub fn Race.time_of(self, at: Size) -> Int? { @finishers.first_where(it => it.at == at)?.time }

pub fn Race.opens(self, at: Size) -> Bool {
  @winner() is some(winner) and @time_of(at) == winner.time
}

pub fn Race.is_dark(self, network: Network, section: Size) -> Bool {
  @winner() is some(winner) and winner.at <= section < network.branch_end(winner.at)
}

// Returns how many customers would have kept their power if the nearest device had won.
pub fn Race.needless_outage(self, network: Network) -> Int {
  winner = @winner() else return 0
  network.customers_behind(winner.at) - network.customers_behind(@section)
}

// The harm: a fault whose pairs are all shown as clear never cuts off more than its own branch.
pub proof fn clear_faults_trip_the_nearest(
  network: Network,
  margins: Margins,
  section: Size,
  amps: Amps,
) {
  require section < network.size()
  require every upper in 0..section {
    if network.feeds(upper, section) {
      check(network, margins, Pair { section, amps, lower: section, upper }).verdict == :clear
    }
  }

  claim if Race(network, section, amps).winner() is some(winner) { winner.at == section }
}
