// Lays seats out in a half circle of radius 1, whose center is at the origin.

const inner_radius = 0.42
const half_turn = 3.141592653589793

// y grows downward, as it does in a drawing.
pub data Point { x: F64, y: F64 }

// `points` go from the left of the chamber to its right.
pub data Seating { points: List<Point>, seat_radius: F64 }

pub fn seating(count: Size) -> Seating {
  rows = (F64(count) / 3.6).sqrt().ceil().to_int_clamped(1, 100)
  depth = (1.0 - inner_radius) / F64(rows)
  radii = List.filled_by(rows, row => inner_radius + depth * (F64(row) + 0.5))

  var places = List<(F64, F64)>(), spacing = depth
  for row, radius in radii {
    // Each row takes a share of the remaining seats that's in proportion to its length.
    remaining = count - places.size
    seats = (F64(remaining) * radius / radii[row..].sum()).round().to_int_clamped(0, remaining)
    for seat in 0..seats {
      places.push((half_turn * (F64(seat) + 0.5) / F64(seats), radius))
    }

    if seats > 0 { spacing = min(spacing, half_turn * radius / F64(seats)) }
  }

  places.sort_with((a, b) => a.0 < b.0)
  points =
    places.map(((angle, radius)) => Point { x: -radius * angle.cos(), y: -radius * angle.sin() })
  Seating { points, seat_radius: min(0.1, spacing * 0.38) }
}

test "everyone has a seat, and no two seats touch" {
  for count in [0, 1, 2, 3, 7, 43, 44, 150, 650] {
    plan = seating(count)
    expect plan.points.size == count
    for at, a in plan.points {
      gaps =
        plan.points[..at].map(b => ((a.x - b.x) * (a.x - b.x) + (a.y - b.y) * (a.y - b.y)).sqrt())
      expect gaps.all(gap => gap > 2.0 * plan.seat_radius)
    }
  }
}
