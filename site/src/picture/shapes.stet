// The outlines of fronds and trunks, as SVG paths. The fronds are worked out as the page is built.
import math { pi }

const leaflet_pairs = 13

fn point(x: F64, y: F64) -> Text { "{x.to_fixed(1)} {y.to_fixed(1)}" }

// A feathered frond that leaves the origin at an angle from upright, and bends under its weight.
fn frond(degrees: F64, length: F64, droop: F64) -> Text {
  var x = 0.0, y = 0.0, heading = degrees * pi / 180.0, path = ""
  step = length / F64(leaflet_pairs)
  for pair in 0..leaflet_pairs {
    along = F64(pair + 1) / F64(leaflet_pairs)
    (next_x, next_y) = (x + step * heading.sin(), y - step * heading.cos())
    reach = length * (0.07 + 0.13 * (along * pi * 0.85).sin())
    for side in [-1.0, 1.0] {
      tip = heading + side * (0.85 - 0.55 * along)
      path.add(
        "M{point(x, y)}L{point(next_x + reach * tip.sin(), next_y - reach * tip.cos())}L{point(next_x, next_y)}Z"
      )
    }

    (x, y) = (next_x, next_y)
    heading += droop * along * heading.sin()
  }

  path
}

fn fan(angles: [F64], length: F64, droop: F64) -> Text {
  angles.map(degrees => frond(degrees, length, droop)).join("")
}

// A crown is three fans of fronds, from the darkest at the back to the lightest in front.
pub data Crown { back: Text, middle: Text, front: Text }

pub const full_crown = Crown {
  back: fan([-108.0, -72.0, -38.0, -8.0, 22.0, 56.0, 88.0, 112.0], 66.0, 0.13),
  middle: fan([-88.0, -54.0, -22.0, 8.0, 38.0, 72.0], 66.0, 0.15),
  front: fan([-64.0, -32.0, -6.0, 26.0, 58.0], 50.0, 0.2),
}

pub const wilted_crown = Crown {
  back: fan([-128.0, -88.0, -40.0, 30.0, 82.0, 126.0], 62.0, 0.3),
  middle: fan([-104.0, -58.0, -12.0, 52.0, 102.0], 60.0, 0.34),
  front: fan([-66.0, -24.0, 16.0, 64.0], 46.0, 0.42),
}

pub const young_crown = Crown {
  back: fan([-56.0, -20.0, 16.0, 54.0], 70.0, 0.14),
  middle: fan([-38.0, -2.0, 36.0], 72.0, 0.14),
  front: fan([-24.0, 22.0], 50.0, 0.2),
}

pub const dead_fronds = fan([-160.0, -138.0, 144.0, 166.0], 40.0, 0.2)

pub fn trunk(height: F64, lean: F64) -> Text {
  "M-10 2Q{point(-5.0, -height * 0.5)} {point(lean - 6.5, -height)}h13"
    + "Q{point(6.0, -height * 0.5)} 10 2Q0 6 -10 2Z"
}

// The stubs of old fronds, which climb the trunk in rows.
pub fn bark(height: F64, lean: F64) -> Text {
  rows = (height / 7.0).to_int_clamped(0, 40)
  List
    .filled_by(rows, row => {
      along = F64(row) * 7.0 / height
      "M{point(lean * along * along - 7.0, -F64(row) * 7.0 - 4.0)}l3.5 3l3.5 -3l3.5 3l3.5 -3"
    })
    .join("")
}
