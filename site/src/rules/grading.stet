// Picks a delay for each device from its choices. This is only the arithmetic, with no curves in
// it. Devices are known by their positions, and an upstream device always has the lower position.
//
// Each device takes the shortest delay that keeps its distance from those below it, working from
// the ends inward. Alone, that could push a breaker up against a locked one above it, and so trade
// a small outage for a large one. A first pass outward therefore gives each device a ceiling.
// A device doesn't chase a pair that would be out of order even there, which would only prolong
// faults. Nor does it wait longer once its instantaneous element has taken over from its delay.
import ./curve { Timing }
import ./margins { Margin }
import ./units { Millis }

// At one current, the device at `upper` should open at least `margin` after the one at `lower`.
pub data Need {
  lower: Size,
  upper: Size,
  lower_timing: Timing,
  upper_timing: Timing,
  margin: Margin,
} where upper < lower

// How long after the lower device the upper one opens, if they have these delays.
pub fn Need.gap(self, upper_delay: Millis, lower_delay: Millis) -> Int {
  @upper_timing.with_delay(upper_delay) - @lower_timing.with_delay(lower_delay)
}

pub type Problem {
  pub readonly present: List<Millis>,
  pub readonly choices: List<List<Millis>>,
  pub readonly needs: List<Need>,
}
  claim is_well_posed(@present, @choices, @needs)

spec fn is_well_posed(present: [Millis], choices: [List<Millis>], needs: [Need]) -> Bool {
  choices.size == present.size
    and (every at in 0..present.size { choices[at].has(present[at]) })
    and every need in needs { need.lower < present.size }
}

pub fn Problem.new(
  take present: List<Millis>,
  take choices: List<List<Millis>>,
  take needs: List<Need>,
) -> Problem {
  proved require is_well_posed(present, choices, needs)

  Problem { present, choices, needs }
}

pub spec fn is_met(need: Need, delays: [Millis]) -> Bool {
  need.gap(delays[need.upper], delays[need.lower]) >= need.margin
}

pub spec fn Problem.allows(self, delays: [Millis]) -> Bool {
  delays.size == @present.size and every at in 0..delays.size { @choices[at].has(delays[at]) }
}

// What has to be left of a gap: the whole margin if it's there now, or if giving the upper device
// `upper_delay` would open it, and otherwise as much as there is.
pub fn Problem.gap_to_keep(self, need: Need, upper_delay: Millis) -> Int {
  require need.lower < @present.size

  if need.gap(upper_delay, @present[need.lower]) >= need.margin { return need.margin }
  min(Int(need.margin), need.gap(@present[need.upper], @present[need.lower]))
}

// What's worth waiting for, if the gap can be as much as `widest`: the whole margin if that puts
// the pair in order, and otherwise only as much as there is now.
pub fn Problem.gap_to_seek(self, need: Need, widest: Int) -> Int {
  require need.lower < @present.size

  if widest > 0 { return need.margin }
  min(Int(need.margin), need.gap(@present[need.upper], @present[need.lower]))
}

pub spec fn Problem.is_harmless(self, delays: [Millis]) -> Bool {
  @allows(delays) and every need in @needs {
    need.gap(delays[need.upper], delays[need.lower]) >= @gap_to_keep(need, delays[need.upper])
  }
}

pub spec fn Problem.is_solved_by(self, delays: [Millis]) -> Bool {
  @allows(delays) and every need in @needs { is_met(need, delays) }
}

// Returns the longest delays that do no harm.
fn Problem.ceilings(self) -> List<Millis> {
  claim @is_harmless(result)
  claim every at in 0..result.size { @present[at] <= result[at] }
  claim every other: List<Millis> {
    if @is_solved_by(other) {
      every at in 0..other.size { other[at] <= result[at] }
    }
  }

  var ceilings = @present
  for at in 0..@present.size {
    // Ceilings only rise, so a device's present delay always fits under those above it.
    invariant every i in 0..@present.size { @present[i] <= ceilings[i] }
    invariant every other: List<Millis> {
      if @is_solved_by(other) {
        every i in 0..at { other[i] <= ceilings[i] }
      }
    }

    ceilings[at] = @longest_under(at, ceilings)
  }

  ceilings
}

// The longest delay that a need's lower device may take.
fn Problem.most_for(self, need: Need, ceilings: [Millis]) -> Int {
  require need.lower < @present.size and ceilings.size == @present.size

  ceiling = ceilings[need.upper]
  latest = need.upper_timing.with_delay(ceiling) - @gap_to_keep(need, ceiling)

  // If its instantaneous element is soon enough, so is any delay.
  if need.lower_timing.instant is some(instant) and instant <= latest { return Int.max_value() }
  latest - need.lower_timing.on_curve
}

spec fn Problem.fits_under(self, at: Size, step: Millis, ceilings: [Millis]) -> Bool {
  every need in @needs { need.lower != at or step <= @most_for(need, ceilings) }
}

fn Problem.longest_under(self, at: Size, ceilings: [Millis]) -> Millis {
  require at < @present.size and ceilings.size == @present.size
  proved require @fits_under(at, @present[at], ceilings)
  claim @choices[at].has(result) and @fits_under(at, result, ceilings)
  claim every step in @choices[at] {
    if @fits_under(at, step, ceilings) { step <= result }
  }

  most = @needs.filter(need => need.lower == at).map(need => @most_for(need, ceilings)).min()
  var longest = @present[at]
  for step in @choices[at] {
    if longest < step <= (most else step) { longest = step }
  }

  longest
}

// The shortest delay that a need's upper device should take.
fn Problem.least_for(self, need: Need, delays: [Millis], ceiling: Millis) -> Int {
  require need.lower < @present.size and delays.size == @present.size

  gap = @gap_to_seek(need, need.gap(ceiling, delays[need.lower]))
  wanted = need.lower_timing.with_delay(delays[need.lower]) + gap

  // A shorter step may open it as late as its ceiling does, if its instantaneous element acts.
  min(wanted, need.upper_timing.with_delay(ceiling)) - need.upper_timing.on_curve
}

spec fn Problem.waits_enough(
  self,
  at: Size,
  step: Millis,
  delays: [Millis],
  ceiling: Millis,
) -> Bool {
  every need in @needs {
    need.upper != at or step >= @least_for(need, delays, ceiling)
  }
}

// The ceiling always waits enough, since no need asks for more than it gives.
fn Problem.shortest_over(self, at: Size, delays: [Millis], ceiling: Millis) -> Millis {
  require at < @present.size and delays.size == @present.size
  claim result <= ceiling
  claim result == ceiling
    or (@choices[at].has(result) and @waits_enough(at, result, delays, ceiling))
  claim every step in @choices[at] {
    if @waits_enough(at, step, delays, ceiling) { result <= step }
  }

  least =
    @needs.filter(need => need.upper == at).map(need => @least_for(need, delays, ceiling)).max()
  var shortest = ceiling
  for step in @choices[at] {
    if (least else step) <= step < shortest { shortest = step }
  }

  shortest
}

pub fn Problem.is_in_a_need(self, at: Int) -> Bool {
  @needs.any(need => need.lower == at or need.upper == at)
}

pub spec fn Problem.has_no_step_to_spare(self, at: Int, delays: [Millis]) -> Bool {
  every step in @choices[at] {
    step >= delays[at] or any need in @needs {
      need.upper == at
        and need.gap(step, delays[need.lower]) < need.gap(delays[at], delays[need.lower])
        and need.gap(step, delays[need.lower])
          < @gap_to_seek(need, need.gap(delays[at], delays[need.lower]))
    }
  }
}

pub fn Problem.solve(self) -> List<Millis> {
  claim @is_harmless(result)

  // A need that the lower device's present delay would meet isn't spoiled by slowing that device.
  claim every need in @needs {
    if need.gap(result[need.upper], @present[need.lower]) >= need.margin { is_met(need, result) }
  }

  claim every at in 0..result.size { @is_in_a_need(at) or result[at] == @present[at] }

  // Any shorter step would narrow a gap, and so fall short for a pair that ends up in order, or
  // leave less than there was.
  claim every at in 0..result.size {
    if @is_in_a_need(at) { @has_no_step_to_spare(at, result) }
  }

  // If any allowed delays meet every need, then so do these, and none that's in a need is longer.
  claim every other: List<Millis> {
    if @is_solved_by(other) {
      @is_solved_by(result) and every at in 0..other.size {
        if @is_in_a_need(at) { result[at] <= other[at] }
      }
    }
  }

  ceilings = @ceilings()
  var delays = ceilings
  for at in reverse 0..@present.size {
    // This is why no harm is done. A device either waits long enough, or opens as late as at its
    // ceiling while those below it are at most at theirs.
    invariant every i in 0..@present.size { delays[i] <= ceilings[i] }

    // So each gap that's to be kept is kept, below the devices that are done.
    invariant every need in @needs {
      if need.upper > at {
        need.gap(delays[need.upper], delays[need.lower]) >= @gap_to_keep(need, delays[need.upper])
      }
    }

    invariant every other: List<Millis> {
      if @is_solved_by(other) {
        (every i in at + 1..other.size {
          if @is_in_a_need(i) { delays[i] <= other[i] }
        })
          and every need in @needs {
            if need.upper > at { is_met(need, delays) }
          }
      }
    }

    delays[at] = if @is_in_a_need(at) {
      @shortest_over(at, delays, ceilings[at])
    } else {
      @present[at]
    }
  }

  delays
}
