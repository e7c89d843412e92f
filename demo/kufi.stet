// A small font in a rounded Kufi style, with just the forms that the demo needs.
//
// Its strokes are 100 units thick, and stand on the baseline. Ink runs counterclockwise, and holes
// run clockwise.

import lettering { Alphabet, Entry, Exit, Font, Form, PixelsPerEm, Shapes, Step, Stretch }

pub type Name =
  | space
  | alef
  | alef_final
  | beh_medial
  | teh_marbuta
  | teh_marbuta_final
  | jeem_initial
  | jeem_medial
  | dal
  | dal_final
  | reh_final
  | ain_medial
  | lam_initial
  | meem_initial
  | noon_initial
  | yeh
  | yeh_initial

// The programming club
pub const club = "نادي البرمجة"

// A new game
pub const new_game = "لعبة جديدة"

// A form's number in this font is `Int(name)`.
pub fn font(pixels_per_em: PixelsPerEm) -> Font {
  Font.new(Name.all.map(name => form(name)), 1000, pixels_per_em)
}

pub fn alphabet(pixels_per_em: PixelsPerEm) -> Alphabet {
  Alphabet.new(font(pixels_per_em), shapes)
}

const shapes: List<Shapes> = [
  Shapes { character: ' ', isolated: Int(Name.space) },
  Shapes { character: '\u{627}', isolated: Int(Name.alef), final: Int(Name.alef_final) },
  Shapes { character: '\u{628}', medial: Int(Name.beh_medial) },
  Shapes {
    character: '\u{629}',
    isolated: Int(Name.teh_marbuta),
    final: Int(Name.teh_marbuta_final),
  },
  Shapes { character: '\u{62c}', initial: Int(Name.jeem_initial), medial: Int(Name.jeem_medial) },
  Shapes { character: '\u{62f}', isolated: Int(Name.dal), final: Int(Name.dal_final) },
  Shapes { character: '\u{631}', final: Int(Name.reh_final) },
  Shapes { character: '\u{639}', medial: Int(Name.ain_medial) },
  Shapes { character: '\u{644}', initial: Int(Name.lam_initial) },
  Shapes { character: '\u{645}', initial: Int(Name.meem_initial) },
  Shapes { character: '\u{646}', initial: Int(Name.noon_initial) },
  Shapes { character: '\u{64a}', isolated: Int(Name.yeh), initial: Int(Name.yeh_initial) },
]

// Scribes like to draw out the stroke after a wide letter, and leave the one after a lam alone.
const best = Exit { x: 0, y: 50, stretch: Stretch { rank: 0, limit: 1500 } }
const fair = Exit { x: 0, y: 50, stretch: Stretch { rank: 1, limit: 900 } }
const fixed = Exit { x: 0, y: 50 }

fn form(name: Name) -> Form {
  match name {
    :space => Form { width: 260 }
    :alef => Form { outline: alef_stem, width: 220 }
    :alef_final => final(alef_foot, 300)
    :beh_medial => medial(tooth(240, 380) + bar(0, 380) + dot(190, -160), 380, fair)
    :teh_marbuta => Form { outline: ring(250) + two_dots(250, 520), width: 500 }
    :teh_marbuta_final => final(heh_loop + bar(400, 590) + two_dots(260, 660), 590)
    :jeem_initial => initial(jeem_head + bar(0, 560) + dot(310, -160), 620, best)
    :jeem_medial => medial(jeem_head + bar(0, 690) + dot(310, -160), 690, best)
    :dal => Form { outline: dal_body, width: 490 }
    :dal_final => final(dal_body + bar(400, 560), 560)
    :reh_final => final(reh_tail + bar(250, 430), 430)
    :ain_medial => medial(ain_head + bar(0, 620), 620, best)
    :lam_initial => initial(tooth(240, 780), 300, fixed)
    :meem_initial => initial(ring(290) + bar(0, 290), 520, fair)
    :noon_initial => initial(tooth(260, 400) + dot(210, 540), 320, fair)
    :yeh => Form { outline: yeh_bowl + two_dots(370, -390), width: 740 }
    :yeh_initial => initial(tooth(280, 400) + two_dots(140, -160), 340, fair)
  }
}

fn initial(outline: [Step], width: u16, exit: Exit) -> Form { Form { outline, width, exit } }

fn medial(outline: [Step], width: u16, exit: Exit) -> Form {
  Form { outline, width, entry: Entry { x: width, y: 50 }, exit }
}

fn final(outline: [Step], width: u16) -> Form {
  Form { outline, width, entry: Entry { x: width, y: 50 } }
}

fn bar(left: Int, right: Int) -> List<Step> {
  [:move(left, 0), :line(right, 0), :line(right, 100), :line(left, 100)]
}

// A stroke from the exit that turns upward.
fn tooth(right: Int, top: Int) -> List<Step> {
  left = right - 100
  [
    :move(0, 0),
    :line(right - 130, 0),
    :quad(right, 0, right, 130),
    :line(right, top),
    :line(left, top - 45),
    :line(left, 150),
    :quad(left, 100, left - 50, 100),
    :line(0, 100),
  ]
}

fn dot(x: Int, y: Int) -> List<Step> {
  [:move(x, y - 75), :line(x + 75, y), :line(x, y + 75), :line(x - 75, y)]
}

fn two_dots(x: Int, y: Int) -> List<Step> { dot(x - 85, y) + dot(x + 85, y) }

fn ring(x: Int) -> List<Step> { oval(x, 190, 190, 190) + oval(x, 190, -90, 90) }

// It runs clockwise if `across` is negative.
fn oval(x: Int, y: Int, across: Int, up: Int) -> List<Step> {
  (a, b) = (across * 55 / 100, up * 55 / 100)
  [
    :move(x, y - up),
    :cubic(x + a, y - up, x + across, y - b, x + across, y),
    :cubic(x + across, y + b, x + a, y + up, x, y + up),
    :cubic(x - a, y + up, x - across, y + b, x - across, y),
    :cubic(x - across, y - b, x - a, y - up, x, y - up),
  ]
}

const alef_stem: List<Step> = [:move(60, 0), :line(160, 0), :line(160, 780), :line(60, 735)]

const alef_foot: List<Step> = [
  :move(300, 0),
  :line(300, 100),
  :line(210, 100),
  :quad(160, 100, 160, 150),
  :line(160, 780),
  :line(60, 735),
  :line(60, 130),
  :quad(60, 0, 190, 0),
]

const heh_loop: List<Step> = [
  :move(460, 0),
  :line(460, 540),
  :line(360, 495),
  :line(360, 420),
  :cubic(170, 420, 60, 340, 60, 200),
  :quad(60, 0, 260, 0),
  :move(360, 100),
  :line(260, 100),
  :quad(160, 100, 160, 200),
  :cubic(160, 280, 220, 320, 360, 320),
]

const jeem_head: List<Step> = [
  :move(560, 0),
  :line(560, 100),
  :cubic(480, 300, 360, 420, 110, 400),
  :line(110, 300),
  :cubic(300, 315, 390, 230, 450, 100),
  :line(450, 0),
]

const dal_body: List<Step> = [
  :move(50, 0),
  :line(430, 0),
  :line(430, 200),
  :quad(430, 450, 170, 450),
  :line(170, 350),
  :quad(330, 350, 330, 200),
  :line(330, 100),
  :line(50, 100),
]

const reh_tail: List<Step> = [
  :move(30, -260),
  :quad(300, -260, 300, 0),
  :line(300, 340),
  :line(200, 295),
  :line(200, 0),
  :quad(200, -160, 30, -160),
]

const ain_head: List<Step> = [
  :move(250, 50),
  :line(370, 50),
  :line(530, 340),
  :quad(310, 480, 90, 340),
  :move(310, 145),
  :line(222, 300),
  :quad(310, 330, 398, 300),
]

const yeh_bowl: List<Step> = [
  :move(60, 200),
  :line(60, -40),
  :quad(60, -250, 300, -250),
  :line(440, -250),
  :quad(680, -250, 680, -70),
  :quad(680, 100, 500, 100),
  :quad(450, 100, 450, 170),
  :quad(450, 300, 600, 300),
  :line(680, 300),
  :line(680, 400),
  :line(600, 400),
  :quad(350, 400, 350, 170),
  :quad(350, 0, 500, 0),
  :quad(580, 0, 580, -70),
  :quad(580, -150, 440, -150),
  :line(300, -150),
  :quad(160, -150, 160, -40),
  :line(160, 245),
]
