// Why a change waits exactly when it would spoil a pair, and why some change never does.
part of advice

// The list has each pair, with the margin that it needs.
spec fn are_checks(checks: [Check], network: Network, margins: Margins) -> Bool {
  (every found in checks {
    is_upstream_pair(network, found.pair)
      and found.needed == margins.after(network.devices[found.pair.lower])
  })
    and every pair: Pair {
      if is_upstream_pair(network, pair) {
        any found in checks { found.pair == pair }
      }
    }
}

spec fn is_free(network: Network, proposed: Network, margins: Margins, at: Size) -> Bool {
  proposed.size() == network.size() and every pair: Pair {
    if is_upstream_pair(network, pair) {
      not spoils_alone(network, proposed, at, pair, margins.after(network.devices[pair.lower]))
    }
  }
}

proof fn a_free_change_spoils_nothing(
  network: Network,
  proposed: Network,
  margins: Margins,
  at: Size,
  change: Change,
) {
  require is_regrading(network, proposed) and at < network.size()
  require change.id == proposed.devices[at].id and change.to == proposed.devices[at].delay()
  claim every alone: Network {
    if change.leads_to(network, alone) {
      is_free(network, proposed, margins, at) == spoils_no_pair(network, alone, margins)
    }
  }

  prove every alone: Network {
    if change.leads_to(network, alone) {
      is_free(network, proposed, margins, at) == spoils_no_pair(network, alone, margins)
    }
  } by {
    if change.leads_to(network, alone) {
      spoiling_is_foreseen(network, proposed, margins, at, alone)
    }
  }
}

proof fn spoiling_is_foreseen(
  network: Network,
  proposed: Network,
  margins: Margins,
  at: Size,
  alone: Network,
) {
  require is_regrading(network, proposed) and is_regrading(network, alone)
  require every i in 0..network.size() {
    alone.devices[i] == if i == at { proposed.devices[i] } else { network.devices[i] }
  }

  claim is_free(network, proposed, margins, at) == spoils_no_pair(network, alone, margins)

  prove every pair: Pair {
    if is_upstream_pair(network, pair) {
      is_spoiled(network, alone, margins, pair)
        == spoils_alone(network, proposed, at, pair, margins.after(network.devices[pair.lower]))
    }
  }
}

// A longer delay can only wait for a longer one above it, and a shorter for a shorter one below it.
// So the first that's lengthened is free, and so is the last that's shortened.
proof fn some_change_is_free(network: Network, proposed: Network, margins: Margins) {
  require spoils_no_pair(network, proposed, margins)
  claim (every at in 0..network.size() {
    proposed.devices[at].delay() == network.devices[at].delay()
  })
    or any at in 0..network.size() {
      proposed.devices[at].delay() != network.devices[at].delay()
        and is_free(network, proposed, margins, at)
    }

  spec positions = range_list(0, network.size())
  if positions.find_where(at => proposed.devices[at].delay() > network.devices[at].delay())
      is some(first) {
    an_outermost_change_is_free(network, proposed, margins, first)
  } else if positions.find_last_where(
    at => proposed.devices[at].delay() < network.devices[at].delay()
  ) is some(last) {
    an_outermost_change_is_free(network, proposed, margins, last)
  }
}

proof fn an_outermost_change_is_free(
  network: Network,
  proposed: Network,
  margins: Margins,
  at: Size,
) {
  require spoils_no_pair(network, proposed, margins) and at < network.size()
  require if proposed.devices[at].delay() > network.devices[at].delay() {
    every i in 0..at { proposed.devices[i].delay() <= network.devices[i].delay() }
  } else {
    every i in at + 1..network.size() { proposed.devices[i].delay() >= network.devices[i].delay() }
  }

  claim is_free(network, proposed, margins, at)
}
