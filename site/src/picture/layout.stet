// Where things stand in the picture of the oasis.
import ../rules/grove { Plot }
import ../rules/seen { SeenPalm }

pub const width = 1000.0
pub const height = 756.0

// A place on the ground. What's further away is drawn smaller.
pub data Spot { x: F64, y: F64, scale: F64 }

pub fn Spot.transform(self) -> Text { "translate({@x} {@y}) scale({@scale})" }

// The rows are staggered, so that each crown shows between the trunks behind it.
pub fn spot_of(plot: Plot) -> Spot {
  match plot {
    0..=4 => Spot { x: 170.0 + 176.0 * F64(plot), y: 336.0, scale: 0.84 }
    5..=8 => Spot { x: 254.0 + 182.0 * F64(plot - 5), y: 502.0, scale: 0.93 }
    else => Spot { x: 152.0 + 189.0 * F64(plot - 9), y: 682.0, scale: 1.0 }
  }
}

// A palm makes leaves for its first years, and only then a trunk, which slows as it rises.
pub fn trunk_height(palm: SeenPalm) -> F64 {
  years = F64(max(0, palm.age - 3))
  4.0 + 165.0 * years / (years + 11.0)
}

pub fn crown_scale(palm: SeenPalm) -> F64 { min(1.0, 0.34 + 0.075 * F64(palm.age)) }

// How far the crown stands to one side of the foot.
pub fn lean(plot: Plot, palm: SeenPalm) -> F64 { F64(plot * 5 % 7 - 3) * trunk_height(palm) / 34.0 }

pub fn crown_of(plot: Plot, palm: SeenPalm) -> Spot {
  foot = spot_of(plot)
  Spot {
    x: foot.x + lean(plot, palm) * foot.scale,
    y: foot.y - trunk_height(palm) * foot.scale,
    scale: foot.scale,
  }
}
