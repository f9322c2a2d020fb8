// Picks a delay for each device from its choices. This is only the arithmetic, with no curves in
// it. Devices are known by their positions, and an upstream device always has the lower position.
//
// Each device takes the shortest delay that keeps its distance from those below it, working from
// the ends inward. Alone, that could push a breaker up against a locked one above it, and so trade
// a small outage for a large one. A first pass outward therefore gives each device a ceiling.
// A device doesn't chase a pair that would be out of order even there, which would only prolong
// faults.
import ./units { Millis }

pub type Gap = Int where -100_000_000 <= it <= 100_000_000

// The delay at `upper` should be at least `gap` longer than the one at `lower`. If it's just `tie`
// longer, the two devices open together.
pub data Need { lower: Size, upper: Size, tie: Gap, gap: Gap } where upper < lower and tie < gap

pub type Problem {
  pub readonly present: List<Millis>,
  pub readonly choices: List<List<Millis>>,
  pub readonly needs: List<Need>,
}
  claim is_well_posed(@present, @choices, @needs)

spec fn is_well_posed(present: [Millis], choices: [List<Millis>], needs: [Need]) -> Bool {
  choices.size == present.size
    and (every at in 0..present.size { choices[at].has(present[at]) })
    and every need in needs { need.lower < present.size }
}

pub fn Problem.new(
  take present: List<Millis>,
  take choices: List<List<Millis>>,
  take needs: List<Need>,
) -> Problem {
  proved require is_well_posed(present, choices, needs)

  Problem { present, choices, needs }
}

pub spec fn is_met(need: Need, delays: [Millis]) -> Bool {
  delays[need.upper] - delays[need.lower] >= need.gap
}

pub spec fn Problem.allows(self, delays: [Millis]) -> Bool {
  delays.size == @present.size and every at in 0..delays.size { @choices[at].has(delays[at]) }
}

// What has to be left of a gap: all of it if it's there now, or if giving the upper device
// `upper_delay` would open it, and otherwise as much as there is.
pub fn Problem.gap_to_keep(self, need: Need, upper_delay: Millis) -> Int {
  require need.lower < @present.size

  if Int(upper_delay) - @present[need.lower] >= need.gap { return need.gap }
  min(Int(need.gap), Int(@present[need.upper]) - @present[need.lower])
}

// What's worth waiting for, if the delays can be `widest` apart: the whole gap if that puts the
// pair in order, and otherwise only as much as there is now.
pub fn Problem.gap_to_seek(self, need: Need, widest: Int) -> Int {
  require need.lower < @present.size

  if widest > need.tie { return need.gap }
  min(Int(need.gap), Int(@present[need.upper]) - @present[need.lower])
}

pub spec fn Problem.is_harmless(self, delays: [Millis]) -> Bool {
  @allows(delays) and every need in @needs {
    delays[need.upper] - delays[need.lower] >= @gap_to_keep(need, delays[need.upper])
  }
}

pub spec fn Problem.is_solved_by(self, delays: [Millis]) -> Bool {
  @allows(delays) and every need in @needs { is_met(need, delays) }
}

// Returns the longest delays that do no harm.
fn Problem.ceilings(self) -> List<Millis> {
  claim @is_harmless(result)
  claim every at in 0..result.size { @present[at] <= result[at] }
  claim every other: List<Millis> {
    if @is_solved_by(other) {
      every at in 0..other.size { other[at] <= result[at] }
    }
  }

  var ceilings = @present
  for at in 0..@present.size {
    // Ceilings only rise, so a device's present delay always fits under those above it.
    invariant every i in 0..@present.size { @present[i] <= ceilings[i] }
    invariant every other: List<Millis> {
      if @is_solved_by(other) {
        every i in 0..at { other[i] <= ceilings[i] }
      }
    }

    ceilings[at] = @longest_under(at, ceilings)
  }

  ceilings
}

// The longest delay that a need's lower device may take.
fn Problem.most_for(self, need: Need, ceilings: [Millis]) -> Int {
  require need.lower < @present.size and ceilings.size == @present.size

  ceilings[need.upper] - @gap_to_keep(need, ceilings[need.upper])
}

spec fn Problem.fits_under(self, at: Size, step: Millis, ceilings: [Millis]) -> Bool {
  every need in @needs { need.lower != at or step <= @most_for(need, ceilings) }
}

fn Problem.longest_under(self, at: Size, ceilings: [Millis]) -> Millis {
  require at < @present.size and ceilings.size == @present.size
  proved require @fits_under(at, @present[at], ceilings)
  claim @choices[at].has(result) and @fits_under(at, result, ceilings)
  claim every step in @choices[at] {
    if @fits_under(at, step, ceilings) { step <= result }
  }

  most = @needs.filter(need => need.lower == at).map(need => @most_for(need, ceilings)).min()
  var longest = @present[at]
  for step in @choices[at] {
    if longest < step <= (most else step) { longest = step }
  }

  longest
}

// The shortest delay that a need's upper device should take.
fn Problem.least_for(self, need: Need, delays: [Millis], ceiling: Millis) -> Int {
  require need.lower < @present.size and delays.size == @present.size

  delays[need.lower] + @gap_to_seek(need, Int(ceiling) - delays[need.lower])
}

spec fn Problem.waits_enough(
  self,
  at: Size,
  step: Millis,
  delays: [Millis],
  ceiling: Millis,
) -> Bool {
  every need in @needs {
    need.upper != at or step >= @least_for(need, delays, ceiling)
  }
}

// If no step up to the ceiling waits long enough, the ceiling comes closest.
fn Problem.shortest_over(self, at: Size, delays: [Millis], ceiling: Millis) -> Millis {
  require at < @present.size and delays.size == @present.size
  claim result <= ceiling
  claim result == ceiling
    or (@choices[at].has(result) and @waits_enough(at, result, delays, ceiling))
  claim every step in @choices[at] {
    if @waits_enough(at, step, delays, ceiling) { result <= step }
  }

  least =
    @needs.filter(need => need.upper == at).map(need => @least_for(need, delays, ceiling)).max()
  var shortest = ceiling
  for step in @choices[at] {
    if (least else step) <= step < shortest { shortest = step }
  }

  shortest
}

pub fn Problem.is_in_a_need(self, at: Int) -> Bool {
  @needs.any(need => need.lower == at or need.upper == at)
}

pub spec fn Problem.has_no_step_to_spare(self, at: Int, delays: [Millis]) -> Bool {
  every step in @choices[at] {
    step >= delays[at] or any need in @needs {
      need.upper == at
        and step - delays[need.lower] < @gap_to_seek(need, delays[at] - delays[need.lower])
    }
  }
}

pub fn Problem.solve(self) -> List<Millis> {
  claim @is_harmless(result)

  // A need that the lower device's present delay would meet isn't spoiled by slowing that device.
  claim every need in @needs {
    if result[need.upper] - @present[need.lower] >= need.gap { is_met(need, result) }
  }

  claim every at in 0..result.size { @is_in_a_need(at) or result[at] == @present[at] }

  // Any shorter step would fall short for a pair that ends up in order, or would shrink a gap.
  claim every at in 0..result.size {
    if @is_in_a_need(at) { @has_no_step_to_spare(at, result) }
  }

  // If any allowed delays meet every need, then so do these, and none that's in a need is longer.
  claim every other: List<Millis> {
    if @is_solved_by(other) {
      @is_solved_by(result) and every at in 0..other.size {
        if @is_in_a_need(at) { result[at] <= other[at] }
      }
    }
  }

  ceilings = @ceilings()
  var delays = ceilings
  for at in reverse 0..@present.size {
    // This is why no harm is done. A device either waits long enough, or is at its ceiling while
    // those below it are at most at theirs.
    invariant every i in 0..@present.size { delays[i] <= ceilings[i] }

    // So each gap that's to be kept is kept, below the devices that are done.
    invariant every need in @needs {
      if need.upper > at {
        delays[need.upper] - delays[need.lower] >= @gap_to_keep(need, delays[need.upper])
      }
    }

    invariant every other: List<Millis> {
      if @is_solved_by(other) {
        (every i in at + 1..other.size {
          if @is_in_a_need(i) { delays[i] <= other[i] }
        })
          and every need in @needs {
            if need.upper > at { is_met(need, delays) }
          }
      }
    }

    delays[at] = if @is_in_a_need(at) {
      @shortest_over(at, delays, ceilings[at])
    } else {
      @present[at]
    }
  }

  delays
}
