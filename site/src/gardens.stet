// Where each thing stands on a plot.
import shading { Vec2, random, vec2 }
import ./curves
import ./grid { Plot }

pub const house_size: F32 = 56

// Half of the gardens are mirror images of the others, and have a `facing` of -1.
pub data Garden { doorstep: Vec2, facing: F32 }

pub fn Garden.new(plot: Plot) -> Garden {
  Garden { doorstep: curves.doorstep(plot), facing: if random(plot + 7000) < 0.5 { -1 } else { 1 } }
}

fn Garden.place(self, x: F32, y: F32) -> Vec2 { @doorstep + vec2(x * @facing, y) }

pub fn Garden.tree(self) -> Vec2 { @place(-33, 3) }
pub fn Garden.animal(self) -> Vec2 { @place(29, 9) }
pub fn Garden.chimney(self) -> Vec2 { @place(10.5, -45) }
