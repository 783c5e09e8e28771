// Towers to start from. They're loosely after their namesakes, and aren't measured drawings.
import ./design { Design, Settings, helpful_lean }
import ./profile { Corner, Profile }
import ./seats { Sizes }

pub table Preset | label: Str  | about: Str {
  sekhari        | "Sekhari"   | "A curved spire among its echoes, as at Khajuraho"
  bhumija        | "Bhumija"   | "Tier upon tier of little spires, as in Malwa"
  dravida        | "Dravida"   | "A stepped pyramid under a dome, as at Mamallapuram"
  pidha          | "Pidha"     | "A stack of sloping roofs, as in Odisha"
  lotus          | "Lotus"     | "A fantasy whose narrow foot lets large buds fit"
  kandariya      | "Kandariya" | "Half-spires that lean on narrow steps, as on Khajuraho's tallest"
  bare           | "Bare"      | "A plain spire with no ledges, to draw your own over"
}

// One section of an outline: its corners as (x, y), from the ground up.
type Section = List<(Int, Int)>

pub fn Preset.design(self) -> Design {
  settings = match self {
    :kandariya => Settings { sizes: Sizes { smallest: 20, largest: 33 }, lean: 75 }
    :bare => Settings { lean: helpful_lean }

    // These two have such wide ledges that the usual buds would bury them.
    :pidha => Settings { sizes: Sizes { smallest: 10, largest: 22 } }
    :lotus => Settings { sizes: Sizes { smallest: 10, largest: 36 }, has_front_buds: false }
    else => Settings {}
  }

  Design { profile: @profile(), settings }
}

pub fn Preset.profile(self) -> Profile {
  sections = match self {
    :sekhari => sekhari()
    :bhumija => bhumija()
    :dravida => dravida()
    :pidha => pidha()
    :lotus => lotus()
    :kandariya => kandariya()
    :bare => [curve((190, 0), (190, 560), (0, 900))]
  }

  var corners = List<Corner>()
  for (x, y) in sections.flatten() {
    // One section may begin at the corner where the last one ended.
    if corners.last() != Corner(x, y) { corners.push(Corner(x, y)) }
  }

  Profile(corners) catch flaw { panic("{flaw.advice}") }
}

fn sekhari() -> List<Section> {
  [
    [(214, 0), (214, 14), (240, 30), (240, 46), (226, 56)],
    storey(226, 56, 290, 190),
    storey(156, 190, 236, 336),
    storey(128, 336, 200, 474),
    storey(116, 474, 166, 592),
    curve((108, 592), (106, 770), (46, 868)),
    crown(46, 868),
  ]
}

fn bhumija() -> List<Section> {
  [
    [(200, 0), (200, 14), (226, 30), (226, 46), (214, 56)],
    storey(214, 56, 262, 150),
    storey(172, 150, 236, 290),
    storey(154, 290, 206, 420),
    storey(132, 420, 172, 540),
    storey(106, 540, 138, 650),
    storey(80, 650, 104, 748),
    curve((56, 748), (54, 820), (34, 868)),
    crown(34, 868),
  ]
}

fn dravida() -> List<Section> {
  [
    [(250, 0), (250, 14), (280, 28), (280, 48), (268, 56)],
    storey(268, 56, 330, 170),
    storey(196, 170, 246, 330),
    storey(134, 330, 172, 470),
    [(78, 470), (78, 580), (128, 592)],
    curve((110, 616), (124, 740), (22, 766)),
    pot(766),
  ]
}

fn pidha() -> List<Section> {
  [
    [(200, 0), (200, 30), (184, 42), (184, 150)],
    [(340, 166), (340, 178), (196, 216), (150, 228), (150, 320)],
    [(270, 334), (270, 346), (146, 380), (112, 390), (112, 470)],
    [(200, 482), (200, 494), (74, 534), (74, 620)],
    [(124, 630), (124, 642), (58, 660)],
    curve((58, 700), (70, 740), (38, 770)),
    crown(38, 770),
  ]
}

fn lotus() -> List<Section> {
  [
    [(130, 0), (130, 20), (104, 36)],
    curve((104, 70), (130, 150), (270, 170)),
    [(270, 186), (150, 206)],
    curve((150, 226), (70, 330), (184, 410)),
    [(184, 424), (90, 440)],
    curve((90, 456), (36, 540), (112, 600)),
    [(112, 612), (48, 622)],
    curve((48, 640), (110, 720), (44, 810)),
    curve((32, 828), (6, 870), (0, 960)),
  ]
}

// The top step is the widest, or the spire would hide the crowns of the buds that lean on it.
fn kandariya() -> List<Section> {
  [
    [(310, 0), (310, 16), (306, 21), (306, 40)],
    step(302, 45, 126),
    step(246, 126, 252),
    step(194, 252, 384),
    curve((110, 384), (102, 730), (44, 868)),
    crown(44, 868),
  ]
}

// An upright wall, with a band at its top that's set back a little.
fn step(wall: Int, floor: Int, top: Int) -> Section {
  [(wall, floor), (wall, top - 22), (wall - 4, top - 17), (wall - 4, top)]
}

// A wall that flares into a cornice. The ledge is the way back in to whatever comes next.
fn storey(wall: Int, floor: Int, cornice: Int, roof: Int) -> Section {
  [
    (wall, floor),
    (wall, roof - 52),
    (wall + 12, roof - 44),
    (wall + 12, roof - 34),
    (cornice, roof - 12),
    (cornice, roof),
  ]
}

// The neck, the ribbed disc or amalaka, and the pot that top a northern spire.
fn crown(shoulder: Int, y: Int) -> Section {
  neck = shoulder - 14
  disc = curve((neck, y + 12), (shoulder + 44, y + 34), (neck, y + 56))
  [(shoulder, y), (neck, y)].list() + disc + pot(y + 60)
}

// The pot, or kalasha, at the very top.
fn pot(y: Int) -> Section {
  [(8, y), (17, y + 10), (19, y + 19), (15, y + 28), (5, y + 35), (9, y + 42), (0, y + 66)]
}

// A quadratic Bézier curve, which bends toward `pull`.
fn curve(from: (Int, Int), pull: (Int, Int), to: (Int, Int)) -> Section {
  steps = 7
  List.filled_by(steps + 1, done => {
    left = steps - done
    x = left * left * from.0 + 2 * left * done * pull.0 + done * done * to.0
    y = left * left * from.1 + 2 * left * done * pull.1 + done * done * to.1
    (x / (steps * steps), y / (steps * steps))
  })
}
