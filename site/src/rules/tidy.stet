// Lays a plan out in columns, so that its wires run from left to right.
import ./placing { column_pitch, row_pitch, spot_at }
import ./plan { Plan, StepId }

pub fn tidy(edit plan: Plan) {
  columns = columns_of(plan)
  steps = plan.steps.sorted_by(step => step.spot.y)
  for step in steps {
    // Cards keep their order down a column, and each column is centered.
    column = steps.filter(other => columns[other.id] == columns[step.id])
    row = column.find_where(other => other.id == step.id) else panic("a step is in its own column")
    plan.move_step(
      step.id,
      spot_at(columns[step.id] * column_pitch, (2 * row + 1 - column.size) * row_pitch / 2),
    )
  }
}

fn columns_of(plan: Plan) -> Map<StepId, Int> {
  var columns = Map.of(plan.steps, step => (step.id, 0))
  for step in plan.steps { _ = depth(plan, step.id, edit columns) }

  // A step that needs nothing goes just before the first one that needs it.
  for step in plan.steps {
    uses = plan.links.filter(link => link.from == step.id).map(link => columns[link.to])
    if columns[step.id] == 1 and uses.min() is some(first) { columns[step.id] = max(1, first - 1) }
  }

  columns
}

// The length of the longest run of steps that ends at this one. A step is marked before those that
// it needs are visited, so links that form a loop are only followed once.
fn depth(plan: Plan, id: StepId, edit known: Map<StepId, Int>) -> Int {
  if known[id] > 0 { return known[id] }
  known[id] = 1
  var deepest = 0
  for link in plan.links {
    if link.to == id { deepest = max(deepest, depth(plan, link.from, edit known)) }
  }

  known[id] = deepest + 1
  deepest + 1
}
