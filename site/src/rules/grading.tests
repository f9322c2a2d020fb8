const tenths: List<Millis> = [0, 100, 200, 300, 400, 500, 600, 700, 800, 900]

// Each pair needs a margin of 500 ms.
fn two_needs(upper_extra: Int, lower_extra: Int) -> List<Need> {
  [need_for(1, upper_extra), need_for(2, lower_extra)]
}

// The device above `lower` needs a delay that's `extra` longer.
fn need_for(lower: Size, extra: Int) -> Need {
  lower_timing = Timing { on_curve: 500 + extra }
  Need {
    lower,
    upper: lower - 1,
    lower_timing,
    upper_timing: Timing { on_curve: 1000 },
    margin: 500,
  }
}

test "delays add up from the end, each rounded up to a step" {
  problem = Problem([0, 900, 500], [tenths, tenths, tenths], two_needs(250, 110))
  expect problem.solve() == [500, 200, 0]
}

test "steps can be in any order" {
  problem = Problem([0, 0, 0], [[900, 0, 400, 700], [300, 0, 150], [0]], two_needs(250, 110))
  expect problem.solve() == [400, 150, 0]
}

test "a device stops short rather than crowd a locked one above it" {
  problem = Problem([600, 0, 0], [[600], tenths, [0]], two_needs(300, 550))
  expect problem.solve() == [600, 300, 0]
}

test "a device whose steps run out takes its longest" {
  problem = Problem([0, 0, 0], [tenths, [0, 100], [0]], two_needs(300, 550))
  expect problem.solve() == [400, 100, 0]
}

test "a device isn't slowed if its longest step, or its ceiling, would only tie" {
  expect Problem([0, 0, 0], [tenths, [0, 100], [0]], two_needs(300, 600)).solve() == [300, 0, 0]
  expect Problem([600, 0, 0], [[600], tenths, [0]], two_needs(300, 800)).solve() == [600, 0, 0]
}
