import test_tabs { css, open_tab, role, wait }
import ./links { Link, cone }
import ./rules/presets { Preset }
import ./steps { bud_labels, census_rows, spire_count }

with test_tabs

test "every tower to start from has buds, but for the bare one" {
  tab = open_tab("/")
  for preset in Preset.all {
    tab.click(preset.label)
    expect tab.texts(css(".presets [aria-pressed=true]")) == [preset.label]
    expect (tab.count(css(".spire")) == 1) == (preset == :bare)
  }
}

test "the towers to start from have their known numbers of spires" {
  tab = open_tab("/")
  counts = [454, 334, 118, 157, 251, 532, 1]
  for i, preset in Preset.all {
    tab.click(preset.label)
    expect tab.count(css(".spire")) == counts[i] and tab.count(css(".ledge.cramped")) == 0
  }
}

test "only Kandariya and Bare have any Lean, and none has stretched buds" {
  tab = open_tab("/")
  for preset in Preset.all {
    tab.click(preset.label)
    expect tab.value("Lean") == if preset is :kandariya | :bare { "75" } else { "0" }
    expect tab.value("Bud height") == "100"
  }
}

test "Kandariya has three generations of leaning buds, and nothing juts out under its crown" {
  tab = open_tab("/")
  tab.click("Kandariya")
  expect bud_labels(tab) == ["33%, leans", "30%, leans", "30%, leans"]
  expect census_rows(tab).last() == "3 216 27 216"

  reaches = Preset.kandariya.profile().corners.filter(it => it.y <= 868).map(it => it.x)
  expect reaches == reaches.sorted().reversed()
}

test "on a phone or a tablet, the pad and the elevation are both in view" {
  tab = open_tab("/")
  tab.resize(each(390, 820), 800)
  (pad, stage) = (tab.bounding_box(css("#pad")), tab.bounding_box(css(".stage")))
  expect pad.y + pad.height <= 800.0 and stage.y + stage.height <= 800.0
  expect not pad.overlaps(stage) and not tab.overflows_horizontally(css("html"))
}

test "Tab brings up every tip that a mouse can" {
  tab = Link { ..cone, generations: 0 }.open()
  var tips = Set<Text>()
  for _ in 0..40 {
    tab.press("tab")
    wait(1s)
    for tip in tab.texts(role(:tooltip)) { tips.add(tip) }
  }

  expect tips.size == tab.count(css("[data-tip]:not(:disabled)"))
  expect tips.has("A slope counts as a ledge up to this angle")
  expect tips.has("Makes every bud taller, and no wider. The main tower isn't stretched.")
}

test "the page goes on working when nothing can be saved" {
  tab = open_tab("/")
  tab.set_storage_full(true)
  tab.click("Bare")
  expect spire_count(tab) == "1 spire"
}

test "nothing that someone clicks or types breaks the page" {
  set_time_limit(120s)
  tab = open_tab("/")
  tab.run_random_steps(60)
}
