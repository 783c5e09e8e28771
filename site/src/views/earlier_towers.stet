import ../rules/code { encode }
import ../rules/design { Settings }
import ../studio
import ./tower_button { TowerButton }

pub view EarlierTowers() {
  if not studio.earlier.is_empty() {
    <section>
      <h2>"Earlier towers"</h2>
      <div class="earlier" role="group" aria-label="Earlier towers">
        for i, design in studio.earlier key encode(design) {
          <TowerButton
            design={design}
            aria-label="Earlier tower {i + 1}: {summary(design.settings)}"
            aria-pressed={studio.design == design}
            data-tip={summary(design.settings)}
          />
        }
      </div>
      <p class="muted">"This list holds twelve. A thirteenth pushes out the last."</p>
    </section>
  }
}

// Towers with the same outline can only be told apart by this.
fn summary(settings: Settings) -> Text {
  [
    settings.generations.with_noun("generation", "generations"),
    "buds of {settings.sizes.smallest}–{settings.sizes.largest}%",
    "bud height of {settings.bud_height}%",
    "lean of {settings.lean}%",
    "ledges up to {settings.steepest_slope}°",
    if settings.has_front_buds { "front buds" } else { "no front buds" },
    if settings.is_carved { "courses and ribs" } else { "no courses or ribs" },
  ].join(", ")
}
