// An edit shifts rows of the outline. These lemmas follow each row and its parent to where they
// land.
part of editing

// A row of this depth, put in at `target`, is a child of `parent` and takes no other row's
// children.
spec fn is_place(network: Network, parent: Size?, target: Int, depth: Int) -> Bool {
  0 <= target <= network.size()
    and (target == network.size() or network.depths[target] <= depth)
    and match parent {
      none => depth == 0
      some(at) => network.feeds(at, target - 1) and depth == network.depths[at] + 1
    }
}

proof fn an_addition_keeps_parents(was: Network, now: Network, parent: Size?, target: Size) {
  require now.size() == was.size() + 1 and target < now.size()
  require is_place(was, parent, target, now.depths[target])
  require every at in 0..target { is_same_row(was, at, now, at) }
  require every at in target + 1..now.size() { is_same_row(was, at - 1, now, at) }
  claim has_device(now, now.devices[target], id_at(was, parent))
  claim every at, device in was.devices { has_device(now, device, id_at(was, was.parent(at))) } by {
    landing = if at < target { at } else { at + 1 }
    prove id_at(now, now.parent(landing)) == id_at(was, was.parent(at))
  }
}

proof fn a_removal_keeps_parents(was: Network, now: Network, top: Size, end: Size) {
  require top < was.size() and end == was.branch_end(top) and now.size() == was.size() - (end - top)
  require every at in 0..top { is_same_row(was, at, now, at) }
  require every at in top..now.size() { is_same_row(was, at + (end - top), now, at) }
  claim every at, device in was.devices {
    if not was.feeds(top, at) { has_device(now, device, id_at(was, was.parent(at))) }
  } by {
    landing = if at < top { at } else { at - (end - top) }
    prove id_at(now, now.parent(landing)) == id_at(was, was.parent(at))
  }
}

spec fn is_same_row(was: Network, from: Int, now: Network, to: Int) -> Bool {
  0 <= from < was.size()
    and 0 <= to < now.size()
    and now.devices[to] == was.devices[from]
    and now.depths[to] == was.depths[from]
}

// The rows `top..end` go in ahead of the one at `target`, with the first of them at `depth`.
data Move { top: Size, end: Size, target: Size, depth: Size, parent: Size? }

spec fn Move.landing(self, at: Int) -> Int {
  if @top <= at < @end {
    at + @target - (if @target >= @end { @end } else { @top })
  } else if @target <= at < @top {
    at + (@end - @top)
  } else if @end <= at < @target {
    at - (@end - @top)
  } else {
    at
  }
}

spec fn Move.origin(self, at: Int) -> Int {
  start = @landing(@top)
  size = @end - @top
  if start <= at < start + size {
    at - start + @top
  } else if start + size <= at < @end {
    at - size
  } else if @top <= at < start {
    at + size
  } else {
    at
  }
}

spec fn Move.is_allowed(self, was: Network) -> Bool {
  was.feeds(@top, @end - 1)
    and (@end == was.size() or was.depths[@end] <= was.depths[@top])
    and is_place(was, @parent, @target, @depth)
    and not @top < @target < @end
    and not (@parent is some(at) and @top <= at < @end)
}

spec fn Move.turns(self, was: Network, now: Network) -> Bool {
  @is_allowed(was) and now.size() == was.size() and every at in 0..now.size() {
    from = @origin(at)
    shift = if @top <= from < @end { @depth - was.depths[@top] } else { 0 }
    now.devices[at] == was.devices[from] and now.depths[at] == was.depths[from] + shift
  }
}

proof fn a_move_keeps_parents(was: Network, now: Network, move: Move) {
  require move.turns(was, now)
  claim every at, device in was.devices {
    has_device(now, device, id_at(was, if at == move.top { move.parent } else { was.parent(at) }))
  } by {
    a_move_keeps_the_parent(was, now, move, at)
  }
}

proof fn a_move_keeps_the_parent(was: Network, now: Network, move: Move, at: Size) {
  require move.turns(was, now) and at < was.size()

  spec parent = if at == move.top { move.parent } else { was.parent(at) }

  claim has_device(now, was.devices[at], id_at(was, parent))

  landing = move.landing(at)
  prove 0 <= landing < now.size() and move.origin(landing) == at
  if parent is some(feeder) {
    above = move.landing(feeder)
    prove 0 <= above < landing and move.origin(above) == feeder

    // Nothing shallower lands between the two, so no other row can become its parent.
    prove every other in above + 1..landing { now.depths[other] >= now.depths[landing] }
  }
}
