// The settings for how the tower buds. A slider's whole drag is one step to undo.
import widgets/range_slider { Range }
import ../rules/design { Settings }
import ../rules/seats { Sizes }
import ../studio

pub view Controls() {
  live settings = studio.design.settings

  <section>
    <h2>"Budding"</h2>
    <Slider
      label="Generations"
      least={0}
      most={4}
      amount={@settings.generations}
      on.slide={preview(Settings { ..@settings, generations: value })}
    />
    <SizeSlider sizes={@settings.sizes} on.slide={preview(Settings { ..@settings, sizes: value })}/>
    <Slider
      label="Bud height"
      unit="%"
      tip="Makes every bud taller, and no wider. The main tower isn't stretched."
      least={100}
      most={200}
      amount={@settings.bud_height}
      on.slide={preview(Settings { ..@settings, bud_height: value })}
    />
    <Slider
      label="Lean"
      unit="%"
      tip="The most of a bud's base that its parent's wall may cut away. The rest has to fit on the ledge."
      least={0}
      most={80}
      amount={@settings.lean}
      on.slide={preview(Settings { ..@settings, lean: value })}
    />
    <Slider
      label="Steepest ledge"
      unit="°"
      tip="A slope counts as a ledge up to this angle"
      least={0}
      most={60}
      amount={@settings.steepest_slope}
      on.slide={preview(Settings { ..@settings, steepest_slope: value })}
    />
    <Switch
      label="Buds on the front too"
      is_on={@settings.has_front_buds}
      on.flip={studio.make(:settings(Settings { ..@settings, has_front_buds: value }))}
    />
    <Switch
      label="Courses and ribs"
      is_on={@settings.is_carved}
      on.flip={studio.make(:settings(Settings { ..@settings, is_carved: value }))}
    />
  </section>
}

fn preview(settings: Settings) { studio.preview(:settings(settings)) }

// A slider that's let go where it began sends no change, so that's heard by the pointer instead.
fn finish_sliding() {
  if studio.pending is some(:settings(_)) { studio.commit() }
}

fn drop_sliding() {
  if studio.pending is some(:settings(_)) { studio.cancel() }
}

view Slider(
  label: Str,
  unit: Str = "",
  tip: Str? = none,
  least: Int,
  most: Int,
  amount: Int,
  on.slide: Int,
) {
  <div class="slider">
    <Caption label={label} tip={tip}/>
    <input
      type="range"
      aria-label={label}
      min={least}
      max={most}
      value={amount}
      on.input={on.slide(value)}
      on.change={finish_sliding()}
      on.pointerup={finish_sliding()}
      on.pointercancel={drop_sliding()}
    />
    <span class="number amount">"{amount}{unit}"</span>
  </div>
}

view SizeSlider(sizes: Sizes, on.slide: Sizes) {
  var range = Range { low: sizes.smallest, high: sizes.largest }

  // The thumbs also have to move for Undo, or for another tower.
  task follow_sizes {
    restart on sizes

    @range = Range { low: sizes.smallest, high: sizes.largest }
  }

  <div class="slider">
    <Caption
      label="Bud size"
      tip="A bud shrinks to fit its ledge. If the smallest won't fit, the ledge stays bare."
    />
    <range_slider.Slider
      aria-label="Bud size"
      low_label="Smallest bud"
      high_label="Largest bud"
      min={5}
      max={60}
      value={edit @range}
      on.input={on.slide(Sizes { smallest: @range.low, largest: @range.high })}
      on.change={finish_sliding()}
      on.pointerup={finish_sliding()}
      on.pointercancel={drop_sliding()}
    />
    <span class="number amount">"{sizes.smallest}–{sizes.largest}%"</span>
  </div>
}

// By keyboard, a tip only shows on the very element that has the focus.
view Caption(label: Str, tip: Str?) {
  <span data-tip={tip} tabindex={tip.map(_ => 0)}>{label}</span>
}

view Switch(label: Str, is_on: Bool, on.flip: Bool) {
  <label>
    <input type="checkbox" role="switch" checked={is_on} on.change={on.flip(checked)}/>{label}
  </label>
}
