// Says what's in the way of the flags that a proposal leaves.
import ./device { Device }
import ./margins { Check, Verdict }
import ./network { Network }
import ./relay { Relay }
import ./units { Amps, amps_text, seconds_text }

// What's in the way of some flags, with the worst of their verdicts.
pub data Obstacle { key text: Text, verdict: Verdict }

// Why a flagged pair's upper device can't wait for its lower one.
type Cause =
  | lower_pickup
  | upper_element(time: Int)
  | fuse
  | locked
  | no_longer_step
  | no_step_long_enough
  | crowds_element_of(at: Size)
  | crowds_a_device

// `checks` are those of the proposed network, and `flagged` are the flagged ones among them.
pub fn obstacles_of(proposed: Network, checks: [Check], flagged: [Check]) -> List<Obstacle> {
  claim result.is_empty() == flagged.is_empty()

  // These are the only pairs in which a longer delay can run into an element above it.
  under_elements =
    checks.filter(it => element_time(proposed.devices[it.pair.upper], it.pair.amps) is not none)
  var worst = Map<Text, Verdict>()
  for done, check in flagged {
    invariant worst.is_empty() == (done == 0)

    text = sentence(proposed, check, cause_of(proposed, check, under_elements))
    if worst.get(text) != Verdict.out_of_order { worst[text] = check.verdict }
  }

  worst.map((text, verdict) => Obstacle { text, verdict })
}

// Where several causes apply, the first of these is given.
fn cause_of(proposed: Network, flagged: Check, under_elements: [Check]) -> Cause {
  upper = proposed.devices[flagged.pair.upper]
  match flagged.gap {
    none => :lower_pickup
    _ if too_soon_element(proposed, flagged) is some(time) => :upper_element(time)
    _ if upper.kind is :fuse => :fuse
    _ if upper.is_locked() => :locked
    some(gap) => match upper.choices().max() {
      some(longest) if longest == upper.delay() => :no_longer_step
      some(longest) if gap + longest - upper.delay() <= 0 => :no_step_long_enough
      else => crowding(proposed, flagged.pair.upper, gap, under_elements)
    }
  }
}

// Returns the time of the upper device's element, if no delay could get that past the margin.
fn too_soon_element(proposed: Network, timed: Check) -> Int? {
  time = try element_time(proposed.devices[timed.pair.upper], timed.pair.amps)
  first = proposed.devices[timed.pair.lower].trip_time(timed.pair.amps)
    else panic("a pair with a gap has two times")
  if time - first < timed.margin { time } else { none }
}

// Finds what the breaker at `at` would crowd, at the first longer step that leaves `gap` in order.
fn crowding(proposed: Network, at: Size, gap: Int, under_elements: [Check]) -> Cause {
  device = proposed.devices[at]
  next = device.choices().filter(step => step - device.delay() > max(-gap, 0)).min()
    else panic("a breaker that's only stopped by crowding has such a step")
  for above in under_elements {
    if above.pair.lower == at
        and above.gap is some(gap_above)
        and element_time(proposed.devices[above.pair.upper], above.pair.amps) is some(instant)
        and device.time_with(next, above.pair.amps) is some(time)
        and instant - time < min(gap_above, Int(above.margin)) {
      return :crowds_element_of(above.pair.upper)
    }
  }

  :crowds_a_device
}

// The time of the device's instantaneous element, if the current reaches that.
fn element_time(device: Device, amps: Amps) -> Int? {
  if device.curve is not :relay(Relay { instantaneous: some(_), .. }) { return none }
  Int(try device.curve.timing_at(amps)?.instant)
}

fn sentence(proposed: Network, flagged: Check, cause: Cause) -> Text {
  upper = proposed.devices[flagged.pair.upper].name
  lower = proposed.devices[flagged.pair.lower].name

  // A breaker that's left out of order may have room for longer steps that wouldn't help.
  until_crowding = if flagged.verdict == :out_of_order { "long enough" } else { "longer" }
  match cause {
    :lower_pickup => "{lower}'s pickup is in the way at {amps_text(flagged.pair.amps)}. It doesn't see that fault and {upper} does, which no delay can change."
    :upper_element(time) => "{upper} can't wait long enough for {lower}, since its instantaneous element opens it within {seconds_text(time)}."
    :fuse => "{upper} can't wait longer for {lower}, since a fuse has no delay to set."
    :locked => "{upper} can't wait longer for {lower}, since it's locked."
    :no_longer_step => "{upper} can't wait longer for {lower}, since it has no longer step."
    :no_step_long_enough => "{upper} can't wait long enough for {lower}, since even its longest step would leave them out of order."
    :crowds_element_of(at) => "{upper} can't wait {until_crowding} for {lower}, since that would crowd the instantaneous element of {proposed.devices[at].name}."
    :crowds_a_device =>
      "{upper} can't wait {until_crowding} for {lower}, since that would crowd a device above it."
  }
}
