// A proposal with all that explains it: why each delay changes or is held, and what's in the way of
// the flags that are left.
import ./changes { Change, changes_of, describes }
import ./holds { Hold, holds_of }
import ./margins { Margins, check_all }
import ./network { Network, keeps_locks }
import ./obstacles { Obstacle, obstacles_of }
import ./proposal { has_no_flags, is_regrading, propose, spoils_no_pair }
import ./regrading { Regrading }

// The changes are in the order that they were worked out, from the ends inward.
pub data Advice {
  proposed: Network,
  changes: List<Change>,
  holds: List<Hold>,
  flags_left: Size,
  obstacles: List<Obstacle>,
}

pub fn Advice.new(present: Network, margins: Margins) -> Advice {
  claim result.proposed == propose(present, margins) and is_regrading(present, result.proposed)
  claim keeps_locks(present, result.proposed) and spoils_no_pair(present, result.proposed, margins)

  // The harm: Apply never changes a device that the list leaves out.
  claim every at, device in present.devices {
    result.proposed.devices[at] == device
      or any change in result.changes { describes(change, device, result.proposed.devices[at]) }
  }

  // Apply makes every change that's listed, and none is listed twice.
  claim every change in result.changes {
    any at in 0..present.size() {
      describes(change, present.devices[at], result.proposed.devices[at])
    }
  }

  claim result.changes.all_distinct(change => change.id)

  // A change waits exactly when it would spoil a pair by itself, and at least one doesn't wait.
  claim every change in result.changes { change.fits(present) }
  claim every change in result.changes { change.waits_just_if_it_spoils(present, margins) }
  claim result.changes.is_empty() or any change in result.changes { change.waits_for.is_empty() }

  claim result.flags_left == check_all(result.proposed, margins).count(it => it.verdict.is_flagged)
  claim (result.flags_left == 0) == has_no_flags(result.proposed, margins)
  claim result.obstacles.is_empty() == (result.flags_left == 0)

  proposed = propose(present, margins)
  checks = check_all(proposed, margins)
  regrading = Regrading(present, proposed, margins, checks)
  changes = changes_of(regrading)
  flagged = checks.filter(check => check.verdict.is_flagged)
  prove if flagged.first() is some(first) {
    checks.has(first) and not has_no_flags(proposed, margins)
  }

  obstacles = obstacles_of(proposed, checks, flagged)
  holds = holds_of(regrading)
  Advice { proposed, changes, holds, flags_left: flagged.size, obstacles }
}
