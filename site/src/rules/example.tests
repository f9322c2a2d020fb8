import json
import ./margins { check_all }
import ./proposal { propose }
import ./report { Tally, findings, tally }

test "the example has flags that a proposal clears, and a fault that stays unchecked" {
  Study { network, margins, .. } = example()
  expect tally(findings(network, check_all(network, margins)))
    == Tally { flagged: 3, unchecked: 2, clear: 30 }
  proposed = propose(network, margins)
  expect tally(findings(proposed, check_all(proposed, margins)))
    == Tally { flagged: 0, unchecked: 2, clear: 33 }
}

// The page wrote this before it had relays. Only its spaces and line breaks have been taken out.
const old_file: [u8] = embed "golden/example_before_relays.json"

test "a file of the example from before there were relays opens as the example" {
  study = json.decode_strict<Study>(old_file)
  expect study == example()
  expect propose(study.network, study.margins).devices[1..3].map(it => it.delay()) == [550, 300]
}
