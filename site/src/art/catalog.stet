// The drawing for each picture that an envelope can show.
import ../pictures { Picture }
import ./animals
import ./shapes { Drawing, box, dot, inked, layers, line, plain }
import ./trees

pub fn drawing_of(picture: Picture) -> Drawing {
  match picture {
    :red_door => door(0xdc3229, 0xa81f1e)
    :orange_door => door(0xf78c1f, 0xc9650f)
    :yellow_door => door(0xf9dc3c, 0xcfab1c)
    :green_door => door(0x2fa552, 0x1c783b)
    :blue_door => door(0x2f7be0, 0x1e55a8)
    :purple_door => door(0x8a48c7, 0x622f96)
    :pink_door => door(0xfb9cc6, 0xd9689d)
    :black_door => door(0x2a2830, 0x5d5a68)
    :goose => animals.goose()
    :cat => animals.cat()
    :sheep => animals.sheep()
    :pig => animals.pig()
    :hen => animals.hen()
    :fox => animals.fox()
    :rabbit => animals.rabbit()
    :cow => animals.cow()
    :pear => trees.pear()
    :apple => trees.apple()
    :cherry => trees.cherry()
    :maple => trees.maple()
    :pine => trees.pine()
    :willow => trees.willow()
    :birch => trees.birch()
    :lilac => trees.lilac()
  }
}

fn door(paint: u32, grooves: u32) -> Drawing {
  layers([
    inked(paint, [dot(50, 37, 28), box(22, 37, 78, 91)], width: 3.5),
    plain(grooves, [line(39, 19, 39, 85, 2.2), line(61, 19, 61, 85, 2.2)]),
    inked(0xffe9a3, [dot(68, 58, 4)], width: 1.4),
  ])
}
