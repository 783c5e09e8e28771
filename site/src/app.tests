import test_tabs { css, open_tab }
import ./rules/presets { Preset }

with test_tabs

test "every tower to start from has buds, but for the bare one" {
  tab = open_tab("/")
  for preset in Preset.all {
    tab.click(preset.label)
    expect tab.texts(css(".presets [aria-pressed=true]")) == [preset.label]
    expect (tab.count(css(".spire")) == 1) == (preset == :bare)
  }
}
