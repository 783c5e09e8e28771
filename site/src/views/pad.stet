// The drawing pad, where the profile is redrawn.
import icons { Icon }
import ../hand { Tool }
import ../rules/design { Settings, helpful_lean }
import ../rules/stroke/trail { Spot }
import ../studio
import ./pad_picture { PadPicture }

// The part of the plane that the pad shows, in the profile's units.
const pad_width = 800.0
const pad_height = 1080.0
const pad_top = 1040.0

table hint(tool: Tool) -> Str {
  :pencil  => "Draw over any stretch to replace it. Go out, then back in, to make a ledge. End on the center line for a new tip."
  :corners => "Drag a corner, or an edge to add one. Page Up and Down pick, arrows move (finely with Alt), Enter adds and Delete removes."
}

pub view Pad() {
  <section class="drawing-board">
    <header><h2>"The outline"</h2><Tools/></header>
    <p id="pad-hint" class="muted hint">{hint(hand.tool)}</p>
    <div class="sheet">
      <svg
        id="pad"
        viewBox="{0.0 - pad_width / 2.0} {0.0 - pad_top} {pad_width} {pad_height}"
        role="application"
        aria-label="Drawing pad"
        aria-describedby="pad-hint"
        tabindex="0"
        on.pointerdown={press(event)}
        on.pointermove={hand.drag(event.id, spot_under(event))}
        on.pointerup={hand.release(event.id, is_finished: true)}
        on.pointercancel={hand.release(event.id, is_finished: false)}
        on.keydown={if hand.tool == :corners { press_key(event) }}
      >
        <PadPicture/>
      </svg>
    </div>
    // This takes the focus when the button goes.
    <footer tabindex="-1">
      <ul class="legend muted">
        <li class="seated">"Ledge, with its bud's size"</li>
        <li class="bare">"Too narrow for a bud"</li>
        <li class="cramped">"Under 10 units of headroom"</li>
      </ul>
      if studio.offers_lean {
        <button class="primary small" on.click={let_buds_lean()}>"Let buds lean"</button>
      }
    </footer>
  </section>
}

fn let_buds_lean() {
  studio.make(:settings(Settings { ..studio.design.settings, lean: helpful_lean }))
}

view Tools() {
  <div class="row tools">
    if hand.tool == :corners {
      <button
        class="ghost icon small"
        aria-label="Remove corner"
        data-tip="Remove the picked corner"
        disabled={not hand.can_remove}
        on.click={hand.remove_picked()}
      >
        <Icon name={icons.trash_2}/>
      </button>
    }
    <div class="segmented" role="group" aria-label="Tool">
      for tool in Tool.all {
        <button aria-pressed={hand.tool == tool} on.click={hand.choose(tool)}>{tool.label}</button>
      }
    </div>
  </div>
}

fn press(event: PointerEvent) {
  if event.button != 0 { return }
  reach_in_pixels = if event.touch { 20.0 } else { 10.0 }
  hand.press(event.id, spot_under(event), reach_in_pixels * units_per_pixel(event))
}

fn press_key(event: KeyEvent) {
  if event.ctrl or event.meta { return }
  step = if event.shift { 20 } else if event.alt { 1 } else { 4 }
  match event.key {
    "PageUp" => hand.pick_along(1)
    "PageDown" => hand.pick_along(-1)
    "ArrowLeft" => hand.nudge(-step, 0)
    "ArrowRight" => hand.nudge(step, 0)
    "ArrowUp" => hand.nudge(0, step)
    "ArrowDown" => hand.nudge(0, -step)
    "Enter" => hand.split_edge()
    "Delete" | "Backspace" => hand.remove_picked()
    else => return
  }

  event.prevent_default()
}

// The picture is centered in the pad, as large as it fits.
fn units_per_pixel(event: PointerEvent) -> F64 {
  max(pad_width / event.width, pad_height / event.height)
}

fn spot_under(event: PointerEvent) -> Spot {
  x = (event.x - event.width / 2.0) * units_per_pixel(event)
  y = pad_top - pad_height / 2.0 - (event.y - event.height / 2.0) * units_per_pixel(event)
  Spot { x: x.round().to_int_clamped(-9999, 9999), y: y.round().to_int_clamped(-9999, 9999) }
}
