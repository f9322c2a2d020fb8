import ./helpers { breaker, flat, fuse, relay_breaker }
import ./standard_curves { standard_curve }

test "a draft that's just been opened reads as its device's curve, and has nothing to lose" {
  device =
    each(fuse(1, 10), breaker(1, 0), relay_breaker(1, 200, 0, Element { amps: 900, time: 50 }))
  draft = Draft(device)
  expect draft.typed.reading(device) == :curve(device.curve)
  expect not draft.has_edited_curve() and draft.left_out().is_empty()
}

test "a shape's fields are left out by saving, but aren't an edit, until they fill in the points" {
  var draft = Draft(fuse(1, 10))
  draft.typed.shape.pickup = "40"
  expect draft.left_out() == ["The rating under “Start from a shape” isn't in the points."]
  expect not draft.has_edited_curve()

  draft.fill_in(standard_curve(:fuse, 40))
  expect draft.left_out().is_empty() and draft.has_edited_curve()
  expect draft.typed.reading(fuse(1, 10)) == :curve(standard_curve(:fuse, 40))

  draft.typed.shape = ShapeEntry { shape: :very_inverse, pickup: "100", dial: "slow" }
  expect draft.left_out()
    == ["The shape and pickup and time dial under “Start from a shape” aren't in the points."]
}

test "choosing the other form is an edit, which only leaves out a stored element" {
  (element, losses): (Element?, List<Text>) = each(
    (none, []),
    (
      some(Element { amps: 5000, time: 50 }),
      ["The instantaneous element, 0.05\u{a0}s from 5,000\u{a0}A, would be removed."],
    ),
  )
  var draft = Draft(relay_breaker(1, 200, 0, element))
  draft.typed.form = :points
  expect draft.has_edited_curve() and draft.left_out() == losses
}

test "a change to either form is an edit, and is left out while the other is on show" {
  var draft = Draft(each(breaker(1, 0), relay_breaker(1, 200)))
  (changed, loss) = each(
    (Form.points, "The changed points would be left out."),
    (Form.relay, "The changed relay settings would be left out."),
  )
  if changed == :points { draft.typed.points = "1 2" } else { draft.typed.relay.dial = "3" }
  expect draft.has_edited_curve()
  for shown in Form.all {
    draft.typed.form = shown
    expect draft.left_out() == if shown == changed { [] } else { [loss] }
  }
}

test "only the form on show is read, and a device that's now a fuse can't take relay settings" {
  var typed = Draft(relay_breaker(1, 200)).typed
  typed.points = "100 1"
  expect typed.reading(breaker(1, 0)) == :curve(relay_breaker(1, 200).curve)
  expect typed.reading(fuse(1, 10))
    == :mistake("This device is now a fuse, which can't have relay settings.")
  typed.form = :points
  expect typed.reading(fuse(1, 10)) == :mistake("A curve needs at least two points.")
}

test "only a device's removal, name or curve is a conflict" {
  was = breaker(1, 0)
  expect conflict_between(was, none) == "was removed"
  expect conflict_between(was, Device { ..was, name: "Summit", curve: flat(5) })
    == "was renamed or replaced"
  expect conflict_between(was, Device { ..was, curve: flat(5) }) == "was given another curve"
  expect conflict_between(was, Device { ..was, kind: :fuse, customers: 1, faults: [500] }) is none
}
