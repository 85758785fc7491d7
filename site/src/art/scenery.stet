// Drawings of everything that isn't part of an address. The houses are in quiet colors, and have no
// doors of their own, so that each one's door stands out.
import ../pictures { Pairing }
import ./shapes { Drawing, Shape, box, dot, inked, layers, line, oval, pen, plain, triangle }

pub type Scenery =
  | thatched_house
  | gabled_house
  | slate_house
  | tall_house
  | post_office
  | mill
  | sails
  | bush
  | haystack
  | boat
  | reeds
  | flowers
  | heart
  | star
  | bubble
  | question
  | missed_letter
  | door_and_animal_board
  | door_and_tree_board
  | animal_and_tree_board
  | notice

pub const house_styles = [Scenery.thatched_house, :gabled_house, :slate_house, :tall_house]

pub table board_for(pairing: Pairing) -> Scenery {
  :door_and_animal => :door_and_animal_board
  :door_and_tree   => :door_and_tree_board
  :animal_and_tree => :animal_and_tree_board
}

const cream: u32 = 0xfff6df
const brick: u32 = 0xc08a6c
const timber: u32 = 0x8d6240
const post_red: u32 = 0xd2402f

pub fn Scenery.drawing(self) -> Drawing {
  match self {
    :thatched_house => thatched_house()
    :gabled_house => gabled_house()
    :slate_house => slate_house()
    :tall_house => tall_house()
    :post_office => post_office()
    :mill => mill()
    :sails => sails()
    :bush => bush()
    :haystack => haystack()
    :boat => boat()
    :reeds => reeds()
    :flowers => flowers()
    :heart => inked(
      0xf0506a,
      [dot(34, 38, 19), dot(66, 38, 19), triangle(20, 50, 80, 50, 50, 84)],
      width: 4,
    )
    :star => star()
    :bubble => bubble()
    :question => question()
    :missed_letter => missed_letter()
    :door_and_animal_board => board(0xe0533f, door_mark(30) + animal_mark(69))
    :door_and_tree_board => board(0x2f8fd0, door_mark(30) + tree_mark(69))
    :animal_and_tree_board => board(0x3a9d5c, animal_mark(31) + tree_mark(69))
    :notice => notice()
  }
}

// A building is drawn larger than an animal is, so it takes a finer line.
fn built(color: u32, shapes: [Shape]) -> Drawing { inked(color, shapes, width: 1.5) }

fn window(x: F32, y: F32) -> Drawing {
  built(0xbfe0ea, [box(x - 5, y - 6, x + 5, y + 6)])
    + pen([line(x, y - 6, x, y + 6, 0.9), line(x - 5, y, x + 5, y, 0.9)])
}

fn chimney() -> Drawing {
  built(brick, [box(64, 15, 73, 45)]) + built(0xdcc7ae, [box(62, 12, 75, 16)])
}

fn thatched_house() -> Drawing {
  layers([
    chimney(),
    built(cream, [box(16, 48, 84, 92)]),
    built(0xdcb96f, [box(6, 22, 94, 56, slope: 12, rounding: 7)]),
    plain(0xbd9650, List.filled_by(7, k => line(29 + F32(k) * 7, 33, 20 + F32(k) * 10, 50, 1.3))),
    window(27, 71),
    window(73, 71),
  ])
}

fn gabled_house() -> Drawing {
  layers([
    chimney(),
    built(0xfbe9d2, [box(18, 52, 82, 92), triangle(18, 54, 50, 18, 82, 54)]),
    built(0xc9785a, [line(13, 56, 50, 15, 10), line(50, 15, 87, 56, 10)]),
    built(0xbfe0ea, [dot(50, 43, 6)]),
    window(28, 72),
    window(72, 72),
  ])
}

fn slate_house() -> Drawing {
  layers([
    built(0xf2efe6, [box(15, 50, 85, 92)]),
    chimney(),
    built(0x8494a6, [box(9, 25, 91, 55, slope: 9)]),
    plain(0x6c7b8f, [line(18, 35, 82, 35, 1.2), line(15, 45, 85, 45, 1.2)]),
    window(26, 71),
    window(74, 71),
  ])
}

fn tall_house() -> Drawing {
  layers([
    chimney(),
    built(cream, [box(23, 32, 77, 92)]),
    plain(timber, [
      line(24, 56, 76, 56, 2), line(50, 34, 50, 55, 2), line(25, 58, 33, 90, 2),
      line(75, 58, 67, 90, 2),
    ]),
    built(0xa9705c, [box(15, 12, 85, 34, slope: 22)]),
    window(36, 46),
    window(64, 46),
  ])
}

fn post_office() -> Drawing {
  layers([
    built(0xf6d9a8, [box(9, 54, 91, 92)]),
    built(post_red, [box(4, 37, 96, 57, slope: 10)]),
    built(cream, [box(33, 27, 67, 92)]),
    built(post_red, [triangle(27, 29, 50, 6, 73, 29)]),
    built(0xffffff, [box(39, 37, 61, 52)]),
    pen([line(39, 37, 50, 46, 1), line(61, 37, 50, 46, 1)]),
    plain(post_red, [dot(50, 46, 2.4)]),
    built(0x5b4034, [dot(50, 72, 10), box(40, 72, 60, 92)]),
    window(21, 73),
    window(79, 73),
  ])
}

fn mill() -> Drawing {
  layers([
    built(timber, [dot(50, 32, 14)]),
    built(cream, [box(28, 34, 72, 92, slope: 8)]),
    built(timber, [dot(50, 80, 6), box(44, 80, 56, 92)]),
  ])
}

fn sails() -> Drawing {
  layers([
    built(0xffffff, [
      box(50, 6, 62, 40), box(60, 50, 94, 62), box(38, 60, 50, 94), box(6, 38, 40, 50),
    ]),
    built(timber, [line(50, 6, 50, 94, 1.5), line(6, 50, 94, 50, 1.5), dot(50, 50, 4)]),
  ])
}

fn bush() -> Drawing {
  inked(0x7fa868, [dot(27, 73, 18), dot(48, 57, 24), dot(72, 72, 19), box(27, 70, 72, 91)])
    + plain(0x9dc07e, [dot(43, 49, 9), dot(24, 68, 6), dot(70, 66, 6)])
}

fn haystack() -> Drawing {
  inked(0xf0d27a, [oval(50, 56, 26, 30), box(18, 56, 82, 91, slope: 6, rounding: 4)])
    + plain(0xc9a54c, [line(42, 44, 35, 68, 3), line(54, 56, 55, 82, 3), line(62, 45, 69, 72, 3)])
}

fn boat() -> Drawing {
  layers([
    inked(0xffffff, [triangle(52, 10, 52, 66, 84, 66)]),
    inked(post_red, [triangle(44, 26, 44, 66, 22, 66)]),
    inked(timber, [box(12, 74, 88, 90, slope: 0, rounding: 7)]),
  ])
}

fn reeds() -> Drawing {
  plain(0x52804e, [line(42, 91, 28, 44, 4), line(50, 91, 51, 28, 4), line(58, 91, 73, 48, 4)])
    + inked(timber, [line(29, 46, 25, 33, 6), line(51, 30, 51, 14, 6), line(72, 50, 77, 37, 6)])
}

fn flowers() -> Drawing {
  layers([
    plain(0x3f7d46, [line(46, 91, 24, 56, 5), line(50, 91, 50, 36, 5), line(54, 91, 77, 58, 5)]),
    inked(0xffffff, [dot(23, 52, 13)], width: 3),
    inked(0xf2606f, [dot(50, 30, 14)], width: 3),
    inked(0x8fb4f5, [dot(78, 54, 13)], width: 3),
    plain(0xffd43b, [dot(23, 52, 5), dot(50, 30, 5), dot(78, 54, 5)]),
  ])
}

fn star() -> Drawing {
  // Each triangle has two of the five points, and the notch that's across from them.
  inked(
    0xffc933,
    [
      triangle(8, 38, 92, 38, 50, 69),
      triangle(50, 8, 24, 88, 66, 57),
      triangle(50, 8, 76, 88, 34, 57),
    ],
    width: 4,
  )
}

fn bubble() -> Drawing {
  inked(0xffffff, [oval(50, 41, 40, 34), triangle(38, 70, 50, 92, 60, 70)], width: 3.5)
}

fn question() -> Drawing {
  bubble() + plain(0x33388f, [
    line(38, 28, 46, 20, 8), line(46, 20, 60, 22, 8), line(60, 22, 62, 34, 8),
    line(62, 34, 51, 42, 8), line(51, 42, 51, 47, 8), dot(51, 61, 5),
  ])
}

fn missed_letter() -> Drawing {
  bubble()
    + inked(post_red, [box(28, 27, 72, 56)])
    + plain(0xffffff, [line(30, 29, 50, 44, 3.5), line(70, 29, 50, 44, 3.5)])
}

// A board of pairs has a color of its own, and the outlines of the two kinds that it lists.
fn board(color: u32, marks: [Shape]) -> Drawing {
  inked(color, [box(9, 20, 91, 80, rounding: 10)], width: 5) + plain(0xffffff, marks)
}

// An envelope, crossed out.
fn notice() -> Drawing {
  inked(0xffffff, [box(9, 22, 91, 78)], width: 5)
    + pen([line(11, 24, 50, 56, 3), line(89, 24, 50, 56, 3)])
    + plain(post_red, [line(22, 16, 78, 84, 13), line(78, 16, 22, 84, 13)])
}

fn door_mark(x: F32) -> List<Shape> { [dot(x, 43, 12), box(x - 12, 43, x + 12, 69)] }

fn animal_mark(x: F32) -> List<Shape> {
  [oval(x, 59, 12, 9), dot(x - 11, 45, 5), dot(x, 38, 5.5), dot(x + 11, 45, 5)]
}

fn tree_mark(x: F32) -> List<Shape> {
  [triangle(x - 15, 61, x, 29, x + 15, 61), line(x, 60, x, 68, 6)]
}
