// Links for the page tests to open. Their codes are written here, without rules/code.stet, so that
// a slip there can't change the links too.
import test_tabs { BrowserTab, open_tab }
import ./rules/samples { Places, three_steps_corners, two_steps_corners }

pub data Link {
  corners: Places,
  generations: Int = 3,
  smallest_bud: Int = 10,
  largest_bud: Int = 40,
  bud_height: Int = 100,
  lean: Int = 0,
  steepest_ledge: Int = 30,
  has_front_buds: Bool = true,
  is_carved: Bool = true,
}

// What follows `?tower=`, in the oldest version that can hold it.
pub fn Link.code(self) -> Text {
  head = if @bud_height != 100 {
    "3.{@bud_height}.{@lean}"
  } else if @lean != 0 {
    "2.{@lean}"
  } else {
    "1"
  }

  budding = "{@generations}.{@smallest_bud}.{@largest_bud}.{@steepest_ledge}"
  switches = "{Int(@has_front_buds)}.{Int(@is_carved)}"
  "{head}.{budding}.{switches}.{@corners.map(((x, y)) => "{x}.{y}").join(".")}"
}

pub fn Link.address(self) -> Text { "/?tower={@code()}" }

pub fn Link.open(self) -> BrowserTab { open_tab(@address()) }

pub const cone = Link { corners: [(200, 0), (0, 900)] }

// Cones that are told apart by their steepest ledge.
pub fn cone_at(degrees: Int) -> Link { Link { ..cone, steepest_ledge: degrees } }

// Such a cone as the browser keeps it.
pub fn saved_cone(degrees: Int) -> Text { "\"{cone_at(degrees).code()}\"" }

pub const two_steps = Link { corners: two_steps_corners }

// The steps are too narrow to bud, unless the buds lean.
pub const three_steps = Link { corners: three_steps_corners }
pub const tall_leaning_buds = Link { ..three_steps, lean: 75, bud_height: 200 }

// The tower is 1,000 tall. Its bud of 60% at 200 is held back to 166%, and one of 30% at 500 isn't.
pub const large_buds = Link {
  corners: [(100, 0), (200, 200), (80, 200), (80, 500), (20, 500), (0, 1000)],
  generations: 2,
  largest_bud: 60,
  bud_height: 200,
  has_front_buds: false,
  is_carved: false,
}

// Its buds of 60% and 55% are held back to 166% and 181%.
pub const two_held_back = Link {
  ..large_buds,
  corners: [(100, 0), (200, 200), (80, 200), (130, 500), (20, 500), (0, 1000)],
  generations: 1,
}

expect cone.code() == "1.3.10.40.30.1.1.200.0.0.900"
expect Link { ..cone, lean: 75 }.code() == "2.75.3.10.40.30.1.1.200.0.0.900"
expect large_buds.code() == "3.200.0.2.10.60.30.0.0.100.0.200.200.80.200.80.500.20.500.0.1000"
