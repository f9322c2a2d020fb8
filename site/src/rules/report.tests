import ./device { Device }
import ./helpers { Sprout, fuse, grown, village }
import ./margins { Margins, check_all }

fn rows_of(network: Network) -> List<Finding> { findings(network, check_all(network, Margins {})) }

test "a fault is as bad as its worst pair" {
  expect tally(rows_of(village())) == Tally { flagged: 2, unchecked: 0, clear: 11 }
  troubled = troubled_faults(rows_of(village()))
  expect troubled.keys().map(fault => fault.amps) == [900, 700]
  expect troubled.values() == [:out_of_order, :out_of_order]
}

test "a current beyond the top device's curve is reported, though it has no pair" {
  lone = Network([(0, Device { ..fuse(0, 10), faults: [50, 500] })])
  expect rows_of(lone).map(row => (row.fault.amps, row.verdict)) == [(50, :unchecked)]
}

// The table knows a row by its id.
test "no two rows have the same id" (sprouts: [Sprout; 8]) {
  rows = rows_of(grown(sprouts))
  expect Set.of(rows.map(row => row.id)).size == rows.size
}
