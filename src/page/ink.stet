// Draws smudges. Nothing here is told what a smudge hides, so its shape can't give that away.
import markup
import math { tau }
import random

data Point { x: F64, y: F64 }

fn Point.text(self) -> Text { "{@x.to_fixed(1)} {@y.to_fixed(1)}" }

// A blot about the size of a number, with a pale smear and a few drops, centered on (x, y).
pub fn smudge(x: Int, y: Int, edit rng: random.Rng) -> Html {
  tilt = between(-22, 12, edit rng)
  smear = outline(Point { x: F64(between(-5, 5, edit rng)), y: 0.0 }, 23.0, 10.0, 0.18, edit rng)
  halo = outline(Point { x: 0.0, y: 0.0 }, 15.5, 12.0, 0.25, edit rng)
  var blot = outline(Point { x: 0.0, y: 0.0 }, 11.5, 9.5, 0.4, edit rng)
  for _ in 0..between(1, 3, edit rng) {
    angle = tau * rng.float()
    radius = 0.9 + 1.3 * rng.float()
    blot += outline(
      Point { x: 22.0 * angle.cos(), y: 13.0 * angle.sin() },
      radius,
      radius,
      0.1,
      edit rng,
    )
  }

  """
    <g class="smudge" transform="translate({x} {y}) rotate({tilt})" fill="#27386b"><path d="{smear}" opacity="0.14"/><path d="{halo}" opacity="0.26"/><path d="{blot}" opacity="0.88"/></g>

    """
}

// The library's own `between` may give other numbers in a later release.
fn between(low: Int, high: Int, edit rng: random.Rng) -> Int { low + rng.below(high - low + 1) }

const corners = 13

// A smooth closed path around an ellipse, which it leaves by up to `wobble` of the radius.
fn outline(center: Point, x_radius: F64, y_radius: F64, wobble: F64, edit rng: random.Rng) -> Text {
  points = List.filled_by(corners, corner => {
    angle = tau * F64(corner) / F64(corners)
    reach = 1.0 + wobble * (2.0 * rng.float() - 1.0)
    Point {
      x: center.x + x_radius * reach * angle.cos(),
      y: center.y + y_radius * reach * angle.sin(),
    }
  })

  var path = "M{midway(points[corners - 1], points[0]).text()}"
  for at, point in points {
    path += "Q{point.text()} {midway(point, points[(at + 1) % corners]).text()}"
  }

  path + "Z"
}

fn midway(a: Point, b: Point) -> Point { Point { x: (a.x + b.x) / 2.0, y: (a.y + b.y) / 2.0 } }
