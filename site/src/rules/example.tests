import ./margins { Tally, check_all, tally }
import ./proposal { propose }

test "the example has flags that a proposal clears, and a fault that stays unchecked" {
  Study { network, margins, .. } = example()
  expect tally(check_all(network, margins)) == Tally { flagged: 3, unchecked: 2, clear: 30 }
  proposed = propose(network, margins)
  expect tally(check_all(proposed, margins)) == Tally { flagged: 0, unchecked: 2, clear: 33 }
}
