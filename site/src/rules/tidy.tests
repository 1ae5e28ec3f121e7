import ./examples { Example }
import ./sample_plans { Stroke, small_plan, today }

test "each document goes just before the first step that needs it" {
  var plan = Example.addition.plan(today)
  tidy(edit plan)
  expect plan.steps.map(step => step.spot.x / column_pitch) == [1, 1, 2, 2, 3, 3, 4]
  expect plan.steps.map(step => Int(step.spot.y)) == [-60, 60, -60, 60, -60, 60, 0]
}

test "tidying moves only cards, and leaves none on another, even in a loop" (
  strokes: List<Stroke>,
) {
  before = small_plan(strokes)
  var plan = copy before
  tidy(edit plan)
  expect Set.of(plan.steps.map(step => step.spot)).size == 3
  for step in before.steps { plan.move_step(step.id, step.spot) }
  expect plan == before
}
