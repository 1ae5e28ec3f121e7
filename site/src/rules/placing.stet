// Finds places on the board for cards.
import ./layout { Point, card_at }
import ./plan { Coordinate, Spot, Step }

// These leave room between cards for a wire's label.
pub const column_pitch = 290
pub const row_pitch = 120

const grid = 10
const columns = 4

pub fn spot_at(x: Int, y: Int) -> Spot { Spot { x: on_board(x), y: on_board(y) } }

fn on_board(pixels: Int) -> Coordinate { pixels.clamp(-100_000, 100_000) }

// Cards snap to a grid, so that they're easy to line up.
pub fn snapped(corner: Point) -> Spot { spot_at(to_grid(corner.x), to_grid(corner.y)) }

fn to_grid(pixels: F64) -> Int {
  (pixels / F64(grid)).round().to_int_clamped(-100_000, 100_000) * grid
}

fn is_clear(steps: [Step], spot: Spot) -> Bool {
  not steps.any(step => card_at(step.spot).grown(30.0).overlaps(card_at(spot)))
}

// The first gap, reading across the rows from the top left card. A card blocks at most four places,
// so there's one unless the plan has been dragged to the edge of the board.
pub fn next_spot(steps: [Step]) -> Spot {
  left = steps.map(step => step.spot.x).min() else 0
  top = steps.map(step => step.spot.y).min() else 0
  for place in 0..=4 * steps.size {
    spot = spot_at(left + place % columns * column_pitch, top + place / columns * row_pitch)
    if is_clear(steps, spot) { return spot }
  }

  spot_at(left, top)
}

// The nearest gap in the column to the left of `spot`.
pub fn spot_before(steps: [Step], spot: Spot) -> Spot {
  for rows in 0..=steps.size {
    for offset in [rows * row_pitch, -rows * row_pitch] {
      tried = spot_at(spot.x - column_pitch, spot.y + offset)
      if is_clear(steps, tried) { return tried }
    }
  }

  next_spot(steps)
}

test "a new card never lands on another" {
  var steps: List<Step> = [
    Step { id: 1, details: plan.Details { name: "Step" }, spot: Spot { x: 15, y: -70 } },
  ]
  for id in 2..=12 {
    spot = next_spot(steps)
    expect steps.all(step => not card_at(step.spot).overlaps(card_at(spot)))
    steps.push(Step { ..steps[0], id, spot })
  }

  expect steps[5].spot == Spot { x: 305, y: 50 }
}

expect snapped(Point { x: 14.9, y: -26.0 }) == Spot { x: 10, y: -30 }
