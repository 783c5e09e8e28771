import ../drawing/lines { path_data }
import ../drawing/tower
import ../rules/presets { Preset }
import ../studio

pub view PresetPicker() {
  <div class="presets" role="group" aria-label="Towers to start from">
    for preset in Preset.all { <PresetButton preset={preset}/> }
  </div>
}

view PresetButton(preset: Preset) {
  live profile = preset.profile()

  <button
    aria-pressed={studio.design.profile == @profile}
    data-tip={preset.about}
    on.click={studio.make(:whole(preset.design()))}
  >
    <svg viewBox="-360 -1000 720 1000" aria-hidden="true">
      <path transform="scale(1 -1)" d={path_data([tower.outline(@profile)])}/>
    </svg>
    {preset.label}
  </button>
}
