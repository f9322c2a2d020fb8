// A proposal beside the network that it was made for, which is what explaining it takes.
import ./margins { Check, Margins, Pair, is_upstream_pair }
import ./network { Network }
import ./proposal { spoils_no_pair }

// The two networks differ only in their delays, so a position or a pair is the same in both.
// `checks` are those of the proposed one.
pub type Regrading {
  pub readonly present: read Network,
  pub readonly proposed: read Network,
  pub readonly margins: Margins,
  pub readonly checks: [Check],
}
  claim spoils_no_pair(@present, @proposed, @margins) and are_checks(@checks, @present, @margins)

// The list has each pair, with the margin that it needs.
pub spec fn are_checks(checks: [Check], network: Network, margins: Margins) -> Bool {
  (every found in checks {
    is_upstream_pair(network, found.pair)
      and found.margin == margins.after(network.devices[found.pair.lower])
  })
    and every pair: Pair {
      if is_upstream_pair(network, pair) {
        any found in checks { found.pair == pair }
      }
    }
}

pub fn Regrading.new(
  present: Network,
  proposed: Network,
  margins: Margins,
  checks: [Check],
) -> Regrading {
  proved require spoils_no_pair(present, proposed, margins) and are_checks(checks, present, margins)

  Regrading { present, proposed, margins, checks }
}

pub fn Regrading.size(self) -> Size { @present.size() }

// How much longer the proposal makes the delay at `at`, which is negative if it's shortened.
pub fn Regrading.shift(self, at: Size) -> Int {
  require at < @size()

  Int(@proposed.devices[at].delay()) - @present.devices[at].delay()
}
