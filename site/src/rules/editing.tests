import ./device { Delay }
import ./helpers { breaker, flat, Sprout, fuse, grown, village }

fn sketch(network: Network) -> Text {
  rows_of(network).map(((depth, device)) => "{".".repeat(depth)}{device.id}").join(" ")
}

fn parent_id(network: Network, id: Int) -> Int? {
  network.devices[try network.parent(try network.position(id))].id
}

test "a device is added last under its parent" {
  var network = village()
  add(edit network, 1, fuse(unused_id(network), 10))
  add(edit network, none, fuse(unused_id(network), 10))
  expect sketch(network) == "0 .1 ..2 ..3 ..6 .4 ..5 7"
}

test "a branch is removed with all that it feeds" {
  var network = village()
  remove_branch(edit network, 1)
  expect sketch(network) == "0 .4 ..5"
  expect not update(edit network, fuse(2, 10))
  expect sketch(network) == "0 .4 ..5"
}

test "a lock refuses another delay, steps, type or curve, and only set_lock takes it off" {
  locked = breaker(1, 300, is_locked: true)
  edited = each(
    breaker(1, 400, is_locked: true),
    breaker(1, 400),
    breaker(1, 300),
    Device { ..locked, kind: :breaker(Delay { steps: [300], chosen: 300, is_locked: true }) },
    Device { ..locked, kind: :fuse },
    Device { ..locked, curve: flat(50) },
  )
  var network = Network([(0, locked)])
  expect not update(edit network, edited)
  expect network.devices == [locked]
  set_lock(edit network, 1, false)
  expect network.devices == [breaker(1, 300)]
  expect update(edit network, edited)
  expect network.devices == [edited]
}

test "a branch moves with all that it feeds" {
  var network = village()
  expect move_branch(edit network, 1, 4, before: 5)
  expect sketch(network) == "0 .4 ..1 ...2 ...3 ..5"
  expect network.customers_behind(1) == 111_110
}

// A parent or a sibling of -1 stands for none.
test "every possible move changes one parent, or is refused and changes nothing" {
  top: Size = each(0..6)
  (parent, before) = (Size.of(each(-1..6)), Size.of(each(-1..6)))
  feeds_itself = parent is some(at) and village().path(at).has(top)
  is_misplaced = before is some(at) and village().parent(at) != parent

  var network = village()
  has_moved = move_branch(edit network, top, parent, before)
  expect has_moved == not (feeds_itself or is_misplaced)
  expect has_moved or network == village()
  expect network.devices.sorted_by(device => device.id) == village().devices
  for id in 0..6 {
    expected: Int? = if has_moved and id == top { parent } else { parent_id(village(), id) }
    expect parent_id(network, id) == expected
  }
}

fn child_ids(network: Network, parent: Int?) -> List<Int> {
  network.devices.map(device => device.id).filter(id => parent_id(network, id) == parent)
}

// The claims don't say where a branch lands among its new siblings, or that a move never panics.
test "on any network, a branch lands where it's dropped, and the rest keep their order" (
  sprouts: [Sprout; 6],
) {
  was = grown(sprouts)
  places = List.filled_by(was.size() + 1, at => Size.of(at - 1))
  for top in 0..was.size() {
    for parent in places {
      for before in places {
        var network = copy was
        if not move_branch(edit network, top, parent, before) { continue }
        if before == top {
          expect network == was
          continue
        }

        for place in places {
          feeder = place.map(at => was.devices[at].id)
          var expected = child_ids(was, feeder).filter(id => id != was.devices[top].id)
          if place == parent {
            slot = expected.find_where(id => was.position(id) == before) else expected.size
            expected.insert(slot, was.devices[top].id)
          }

          expect child_ids(network, feeder) == expected
        }
      }
    }
  }
}

test "on any network, a device is added last, and removing it undoes that" (sprouts: [Sprout; 6]) {
  was = grown(sprouts)
  for parent in List.filled_by(was.size() + 1, at => Size.of(at - 1)) {
    var network = copy was
    id = unused_id(was)
    add(edit network, parent, fuse(id, 10))
    expect child_ids(network, parent.map(at => was.devices[at].id)).last() == id
    remove_branch(edit network, network.position(id) else panic("it was just added"))
    expect network == was
  }
}
