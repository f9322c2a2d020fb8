// What's typed in a curve's dialog: the curve that it makes, and what closing or saving would lose.
import ./curve { Curve }
import ./device { Device }
import ./entry { RelayEntry, ShapeEntry, read_curve, read_relay, write_curve, write_relay }
import ./new_devices { usual_relay }
import ./relay { Element }

pub table Form | label: Str       | noun: Str {
  relay        | "Relay settings" | "settings"
  points       | "Points"         | "points"
}

// All of the dialog's fields, which keep their text while they aren't on show. `shape` has those
// under "Start from a shape".
pub data Fields { form: Form, points: Text, relay: RelayEntry, shape: ShapeEntry }

// A field has changed if it differs from `baseline`. That has what the dialog opened with, or for a
// shape's fields, what the points were last filled in from. `element` is the stored curve's.
pub type Draft { pub typed: Fields, baseline: Fields, element: Element? }

pub fn Draft.new(device: Device) -> Draft {
  (form, relay) = match device.curve {
    :points(_) => (Form.points, usual_relay)
    :relay(stored) => (Form.relay, stored)
  }

  shape = ShapeEntry { shape: if device.kind is :fuse { :fuse } else { :standard_inverse } }
  typed = Fields { form, points: write_curve(device.curve), relay: write_relay(relay), shape }
  Draft { typed, baseline: typed, element: if form == :relay { relay.instantaneous } else { none } }
}

// `curve` is what the shape's fields make.
pub fn Draft.fill_in(edit self, curve: Curve) {
  @typed.points = write_curve(curve)
  @baseline.shape = @typed.shape
}

data Changed { form: Bool, points: Bool, relay: Bool, shape_fields: List<Text> }

fn Draft.changed(self) -> Changed {
  (now, was) = (@typed.shape, @baseline.shape)
  var shape_fields = List<Text>()
  if now.shape != was.shape { shape_fields.push("shape") }
  if now.pickup != was.pickup {
    shape_fields.push(if now.shape == :fuse { "rating" } else { "pickup" })
  }

  if now.dial != was.dial { shape_fields.push("time dial") }
  Changed {
    form: @typed.form != @baseline.form,
    points: @typed.points != @baseline.points,
    relay: @typed.relay != @baseline.relay,
    shape_fields,
  }
}

// Whether closing would lose a change to the curve. A shape's fields don't count, since they change
// no curve until they've filled in the points.
pub fn Draft.has_edited_curve(self) -> Bool {
  changed = @changed()
  changed.form or changed.points or changed.relay
}

// Has a sentence for each thing that's lost if the form on show is saved. Here a shape's fields do
// count, since whoever changes one and saves may think that it's been used.
pub fn Draft.left_out(self) -> List<Text> {
  changed = @changed()
  var losses = List<Text>()
  if not changed.shape_fields.is_empty() {
    verb = if changed.shape_fields.size == 1 { "isn't" } else { "aren't" }
    names = changed.shape_fields.join(" and ")
    losses.push("The {names} under “Start from a shape” {verb} in the points.")
  }

  match @typed.form {
    :relay => if changed.points { losses.push("The changed points would be left out.") }
    :points => {
      if changed.relay { losses.push("The changed relay settings would be left out.") }
      if @element is some(element) {
        losses.push("The instantaneous element, {element.setting_text()}, would be removed.")
      }
    }
  }

  losses
}

pub type Reading = curve(Curve) | mistake(Text)

// Reads the form on show. `present` is the device as it is now, which another tab may have changed.
pub fn Fields.reading(self, present: Device?) -> Reading {
  if @form == :relay and present?.kind is some(:fuse) {
    return :mistake("This device is now a fuse, which can't have relay settings.")
  }

  Reading.curve(match @form {
    :relay => :relay(read_relay(@relay))
    :points => read_curve(@points)
  }) catch e {
    :mistake(e.message)
  }
}

// Says why a curve that was typed for `was` doesn't belong to the device that has its id now.
pub fn conflict_between(was: Device, now: Device?) -> Text? {
  present = now else return "was removed"
  if present.name != was.name { return "was renamed or replaced" }
  if present.curve != was.curve { return "was given another curve" }
  none
}
