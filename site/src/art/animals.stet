// The eight animals. They all face right.
import ./shapes { Drawing, box, dot, inked, layers, line, oval, pen, plain, triangle }

const white: u32 = 0xfffdf6
const beak: u32 = 0xf59a23
const blush: u32 = 0xf4a3ae

pub fn goose() -> Drawing {
  layers([
    inked(beak, [
      line(42, 74, 41, 89, 3), line(41, 90, 48, 90, 3), line(54, 74, 55, 89, 3),
      line(55, 90, 62, 90, 3),
    ]),
    inked(beak, [triangle(75, 14, 92, 22, 75, 25)]),
    inked(white, [
      oval(46, 62, 28, 17), triangle(9, 44, 36, 50, 24, 70), line(65, 58, 66, 22, 12),
      dot(68, 19, 10),
    ]),
    plain(0xd9d6d2, [oval(44, 62, 16, 8), triangle(22, 54, 42, 55, 34, 67)]),
    pen([dot(70, 17, 2.3)]),
  ])
}

pub fn cat() -> Drawing {
  fur: u32 = 0x5d6274
  layers([
    inked(fur, [line(36, 86, 19, 80, 8), line(19, 80, 15, 58, 8)]),
    inked(fur, [
      oval(50, 69, 20, 22), oval(56, 36, 21, 17), triangle(37, 32, 38, 10, 53, 22),
      triangle(75, 32, 74, 10, 59, 22),
    ]),
    plain(white, [oval(57, 66, 8, 13), oval(49, 88, 6, 3), oval(62, 88, 6, 3), oval(57, 45, 8, 5)]),
    plain(0xf2dc5d, [dot(48, 35, 4), dot(66, 35, 4)]),
    plain(blush, [
      dot(57, 42, 2.4), triangle(41, 24, 41, 17, 46, 22), triangle(71, 24, 71, 17, 66, 22),
    ]),
    pen([oval(48, 35, 1.4, 3), oval(66, 35, 1.4, 3)]),
  ])
}

pub fn sheep() -> Drawing {
  layers([
    pen([line(31, 70, 31, 90, 6), line(43, 70, 43, 90, 6), line(59, 70, 59, 90, 6)]),
    inked(0xfdf3dc, [
      dot(22, 54, 13), dot(32, 40, 14), dot(49, 37, 14), dot(63, 46, 14), dot(61, 63, 14),
      dot(45, 66, 14), dot(30, 65, 12), dot(44, 52, 16),
    ]),
    plain(0xe3d3b2, [dot(32, 53, 3), dot(45, 45, 3), dot(47, 61, 3)]),
    pen([oval(79, 49, 12, 15), line(71, 42, 62, 48, 7)]),
    inked(0xfdf3dc, [dot(74, 34, 5), dot(82, 34, 5)]),
    plain(white, [dot(82, 47, 2.5)]),
  ])
}

pub fn pig() -> Drawing {
  layers([
    inked(blush, [dot(11, 48, 3)]),
    inked(0xf8b8bd, [oval(48, 58, 35, 24), line(30, 74, 30, 87, 9), line(62, 74, 62, 87, 9)]),
    inked(0xec8b9a, [triangle(58, 43, 62, 25, 73, 41)]),
    inked(0xec8b9a, [oval(85, 60, 7, 9)]),
    plain(0xec8b9a, [oval(33, 52, 8, 6), dot(66, 63, 5)]),
    pen([dot(72, 52, 2.6), dot(83, 60, 1.4), dot(88, 60, 1.4)]),
  ])
}

pub fn hen() -> Drawing {
  layers([
    inked(beak, [
      line(44, 76, 43, 90, 3), line(55, 76, 57, 90, 3), triangle(75, 30, 89, 36, 75, 41),
    ]),
    inked(0xdd3b34, [dot(60, 20, 4.5), dot(67, 17, 5), dot(73, 21, 4), oval(75, 46, 4, 6)]),
    inked(0x35594a, [line(30, 56, 13, 42, 10), line(32, 52, 22, 30, 10)]),
    inked(0xe5b24a, [oval(48, 61, 25, 19), line(62, 54, 66, 35, 21)]),
    plain(0xb9772e, [oval(45, 62, 14, 9), triangle(27, 55, 44, 54, 37, 69)]),
    pen([dot(69, 32, 2.4)]),
  ])
}

pub fn fox() -> Drawing {
  fur: u32 = 0xea7527
  layers([
    inked(fur, [oval(21, 64, 13, 22), line(24, 80, 42, 84, 14)]),
    plain(white, [oval(21, 51, 9, 9)]),
    inked(fur, [
      box(38, 46, 76, 91, slope: 10, rounding: 6),
      oval(60, 37, 17, 14),
      triangle(64, 30, 91, 43, 62, 51),
      triangle(44, 32, 45, 9, 59, 25),
      triangle(60, 25, 70, 9, 74, 32),
    ]),
    plain(white, [triangle(54, 43, 86, 44, 63, 50), oval(63, 61, 6, 11)]),
    pen([dot(90, 43, 3), dot(67, 35, 2.4), line(57, 82, 57, 89, 6), line(68, 82, 69, 89, 6)]),
  ])
}

pub fn rabbit() -> Drawing {
  layers([
    inked(white, [dot(20, 76, 8)]),
    inked(0xb08c68, [
      oval(46, 72, 23, 19), oval(67, 51, 16, 13), line(60, 42, 51, 13, 10),
      line(68, 42, 70, 11, 10), line(58, 87, 72, 88, 7),
    ]),
    plain(blush, [line(58, 35, 52, 15, 3.5), line(69, 34, 70, 13, 3.5), dot(81, 52, 2.6)]),
    plain(0x947150, [oval(41, 77, 12, 11)]),
    pen([dot(71, 48, 2.5)]),
  ])
}

pub fn cow() -> Drawing {
  layers([
    pen([line(12, 44, 7, 66, 3), dot(7, 68, 3.5)]),
    inked(white, [
      box(13, 36, 72, 73, rounding: 12),
      line(23, 66, 23, 87, 9),
      line(61, 66, 61, 87, 9),
    ]),
    pen([
      oval(30, 46, 11, 10), oval(50, 62, 10, 8), dot(19, 62, 5), line(21, 88, 25, 88, 7),
      line(59, 88, 63, 88, 7),
    ]),
    inked(0xf1d9a0, [line(69, 27, 66, 17, 3.5), line(85, 27, 88, 17, 3.5)]),
    inked(white, [oval(77, 39, 13, 15), line(60, 31, 93, 31, 5)]),
    inked(blush, [oval(78, 52, 12, 7)]),
    pen([dot(72, 37, 2.4), dot(83, 37, 2.4), dot(74, 52, 1.4), dot(82, 52, 1.4)]),
  ])
}
