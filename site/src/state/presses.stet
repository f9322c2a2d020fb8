// Knows the rest of a double click or tap, for a button that can move under the pointer after the
// first half. Stet only drops that for half a second, which a slow tap or a busy page outlasts, and
// a browser doesn't always count a second tap in `click_count`.

const most_pause_ms = 600.0
const most_drift_pixels = 40.0

var last_lift: PointerEvent? = none
var is_second_tap = false

// These two are for the page's `pointerdown` and `pointerup`. They go by the events' own times,
// since a busy page hears of them late.
pub fn down(press: PointerEvent) {
  @is_second_tap = press.touch
    and @last_lift is some(lift)
    and press.time_stamp - lift.time_stamp < most_pause_ms
    and (press.client_x - lift.client_x).hypot(press.client_y - lift.client_y) < most_drift_pixels
}

pub fn up(lift: PointerEvent) { @last_lift = lift }

// A key's click has a count of 0.
pub fn is_first(click: PointerEvent) -> Bool {
  click.click_count == 0 or (click.click_count == 1 and not @is_second_tap)
}
