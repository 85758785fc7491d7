// The eight trees. Each has a color and an outline of its own, so that it's known at a glance.
import ./shapes { Drawing, Shape, box, dot, inked, layers, line, oval, pen, plain, triangle }

const bark: u32 = 0x8d6240

fn trunk() -> Drawing { inked(bark, [box(43, 55, 57, 92, slope: 3)]) }

fn spots(places: [(F32, F32)], radius: F32) -> List<Shape> {
  places.map(((x, y)) => dot(x, y, radius))
}

pub fn pear() -> Drawing {
  fruit: [(F32, F32); _] = [(50, 27), (34, 54), (65, 54)]
  layers([
    trunk(),
    inked(0x6fa246, [dot(50, 26, 19), oval(50, 52, 33, 22), dot(50, 38, 22)]),
    inked(0xf6e24e, spots(fruit, 7.5) + fruit.map(((x, y)) => dot(x, y - 8, 4)), width: 1.4),
  ])
}

pub fn apple() -> Drawing {
  layers([
    trunk(),
    inked(0x4d9450, spots([(28, 47), (38, 27), (62, 27), (72, 47), (50, 52)], 19)),
    inked(0xe23b32, spots([(27, 46), (41, 25), (65, 29), (50, 52), (73, 51)], 6), width: 1.4),
  ])
}

pub fn cherry() -> Drawing {
  layers([
    inked(0x6d4638, [line(50, 89, 48, 66, 8), line(48, 68, 32, 50, 5), line(49, 68, 68, 50, 5)]),
    inked(
      0xf8b4cb,
      spots([(21, 44), (33, 27), (52, 22), (70, 28), (80, 44), (62, 45), (40, 44)], 15),
    ),
    plain(0xffeef2, spots([(22, 42), (37, 24), (56, 18), (52, 38), (74, 34)], 4)),
    plain(0xe97aa4, spots([(34, 48), (66, 50), (82, 47), (43, 33)], 3)),
  ])
}

pub fn maple() -> Drawing {
  layers([
    trunk(),
    inked(0xee7a2b, [
      dot(50, 44, 25), triangle(50, 6, 34, 34, 66, 34), triangle(19, 19, 28, 50, 48, 28),
      triangle(81, 19, 72, 50, 52, 28), triangle(8, 50, 38, 68, 36, 36),
      triangle(92, 50, 62, 68, 64, 36),
    ]),
    plain(0xc74a22, [
      line(50, 66, 50, 22, 3), line(50, 58, 30, 31, 3), line(50, 58, 70, 31, 3),
      line(50, 63, 24, 52, 3), line(50, 63, 76, 52, 3),
    ]),
  ])
}

pub fn pine() -> Drawing {
  layers([
    trunk(),
    inked(0x246353, [triangle(17, 78, 50, 36, 83, 78)]),
    inked(0x2c735d, [triangle(25, 56, 50, 20, 75, 56)]),
    inked(0x378468, [triangle(33, 34, 50, 7, 67, 34)]),
  ])
}

pub fn willow() -> Drawing {
  fronds: [(F32, F32); _] = [(16, 78), (27, 72), (38, 60), (62, 60), (73, 72), (84, 78)]
  layers([
    trunk(),
    inked(
      0x8fd0ae,
      [oval(50, 34, 37, 23)] + fronds.map(((x, end)) => line(x * 0.92 + 4, 38, x, end, 8)),
    ),
    plain(0x57a383, fronds.map(((x, end)) => line(x * 0.75 + 12.5, 27, x, end - 8, 2))),
  ])
}

pub fn birch() -> Drawing {
  layers([
    inked(0xf5c93c, [oval(50, 33, 18, 27), dot(37, 47, 12), dot(63, 45, 12)]),
    plain(0xfbe68c, spots([(46, 18), (57, 28), (38, 42)], 4)),
    inked(0xfffdf6, [line(50, 89, 50, 44, 7), line(50, 58, 60, 45, 2.5)], width: 1.8),
    pen([line(46, 81, 50, 81, 2.4), line(50, 72, 54, 72, 2.4), line(46, 63, 50, 63, 2.4)]),
  ])
}

pub fn lilac() -> Drawing {
  layers([
    inked(bark, [line(50, 89, 38, 66, 5), line(50, 89, 62, 66, 5)]),
    inked(0x5f9460, [oval(50, 60, 34, 14)]),
    inked(0x9d74d6, [oval(50, 30, 13, 22)]),
    inked(0xb48ee6, [oval(27, 44, 12, 18), oval(73, 44, 12, 18)]),
    plain(
      0xe4d2fa,
      spots([(47, 20), (54, 31), (46, 40), (25, 37), (30, 49), (71, 37), (76, 49)], 3),
    ),
  ])
}
