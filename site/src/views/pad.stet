// The drawing pad, where the profile is redrawn.
import ../rules/stroke { Spot }
import ../studio
import ./pad_picture { PadPicture }

// The part of the plane that the pad shows, in the profile's units.
const pad_width = 800.0
const pad_height = 1080.0
const pad_top = 1040.0

pub view Pad() {
  // The pointer that's drawing. Any others, such as a resting palm, are ignored.
  var pointer: Int? = none

  fn press(event: PointerEvent) {
    if event.button != 0 or @pointer is not none { return }
    @pointer = event.id
    studio.preview(:stroke([spot_under(event)]))
  }

  fn drag(event: PointerEvent) {
    if @pointer != event.id { return }
    if studio.pending is some(:stroke(trail)) {
      studio.preview(:stroke(trail + [spot_under(event)]))
    }
  }

  fn release(event: PointerEvent, is_finished: Bool) {
    if @pointer != event.id { return }
    @pointer = none
    if is_finished { studio.commit() } else { studio.cancel() }
  }

  <section class="drawing-board">
    <header><h2>"The outline"</h2></header>
    <p class="muted hint">
      "Draw over any stretch to replace it. Go out, then back in, to make a ledge. End on the center line for a new tip."
    </p>
    <div class="sheet">
      <svg
        id="pad"
        viewBox="{0.0 - pad_width / 2.0} {0.0 - pad_top} {pad_width} {pad_height}"
        role="application"
        aria-label="Drawing pad"
        on.pointerdown={press(event)}
        on.pointermove={drag(event)}
        on.pointerup={release(event, is_finished: true)}
        on.pointercancel={release(event, is_finished: false)}
      >
        <PadPicture/>
      </svg>
    </div>
    <ul class="legend muted">
      <li class="seated">"Ledge, with its bud's size"</li>
      <li class="bare">"Too narrow for a bud"</li>
    </ul>
  </section>
}

// The picture is centered in the pad, as large as it fits.
fn spot_under(event: PointerEvent) -> Spot {
  units_per_pixel = max(pad_width / event.width, pad_height / event.height)
  x = (event.x - event.width / 2.0) * units_per_pixel
  y = pad_top - pad_height / 2.0 - (event.y - event.height / 2.0) * units_per_pixel
  Spot { x: x.round().to_int_clamped(-9999, 9999), y: y.round().to_int_clamped(-9999, 9999) }
}
