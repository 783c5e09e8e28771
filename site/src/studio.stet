// The page's state: the design that's being worked on, and what follows from it.
import ./drawing/layers { back_to_front }
import ./rules/cluster { grow }
import ./rules/presets { Preset }

pub var design = Preset.sekhari.design()

pub live cluster = grow(@design.profile, @design.settings.growth())
pub live layers = back_to_front(@cluster)

pub fn start_from(preset: Preset) { @design = preset.design() }
