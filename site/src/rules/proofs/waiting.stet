// Why a change waits exactly when it would spoil a pair, and why some change never does.
part of waiting

pub spec fn is_free(regrading: Regrading, at: Size) -> Bool {
  every pair: Pair {
    if is_upstream_pair(regrading.present, pair) {
      not spoils_alone(regrading, at, pair, margin_for(regrading, pair))
    }
  }
}

spec fn margin_for(regrading: Regrading, pair: Pair) -> Margin {
  require pair.lower < regrading.size()

  regrading.margins.after(regrading.present.devices[pair.lower])
}

// `alone` is the present network, with just the device at `at` as it's proposed.
pub proof fn spoiling_is_foreseen(regrading: Regrading, at: Size, alone: Network) {
  spec present = regrading.present

  require is_regrading(present, alone)
  require every i in 0..present.size() {
    alone.devices[i] == if i == at { regrading.proposed.devices[i] } else { present.devices[i] }
  }

  claim is_free(regrading, at) == spoils_no_pair(present, alone, regrading.margins)

  prove every pair: Pair {
    if is_upstream_pair(present, pair) {
      is_spoiled(present, alone, regrading.margins, pair)
        == spoils_alone(regrading, at, pair, margin_for(regrading, pair))
    }
  }
}

// A longer delay can only wait for a longer one above it, and a shorter for a shorter one below it.
// So the first that's lengthened is free, and so is the last that's shortened.
pub proof fn some_change_is_free(regrading: Regrading) {
  claim (every at in 0..regrading.size() { regrading.shift(at) == 0 })
    or any at in 0..regrading.size() { regrading.shift(at) != 0 and is_free(regrading, at) }

  spec positions = range_list(0, regrading.size())
  if positions.find_where(at => regrading.shift(at) > 0) is some(first) {
    an_outermost_change_is_free(regrading, first)
  } else if positions.find_last_where(at => regrading.shift(at) < 0) is some(last) {
    an_outermost_change_is_free(regrading, last)
  }
}

proof fn an_outermost_change_is_free(regrading: Regrading, at: Size) {
  require at < regrading.size()
  require if regrading.shift(at) > 0 {
    every i in 0..at { regrading.shift(i) <= 0 }
  } else {
    every i in at + 1..regrading.size() { regrading.shift(i) >= 0 }
  }

  claim is_free(regrading, at)
}
