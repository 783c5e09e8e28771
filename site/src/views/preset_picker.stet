import ../rules/presets { Preset }
import ../studio
import ./tower_button { TowerButton }

pub view PresetPicker() {
  <div class="presets" role="group" aria-label="Towers to start from">
    for preset in Preset.all { <PresetButton preset={preset}/> }
  </div>
}

view PresetButton(preset: Preset) {
  live design = preset.design()

  <TowerButton
    design={@design}
    label={preset.label}
    aria-pressed={studio.design.profile == @design.profile}
    data-tip={preset.about}
  />
}
