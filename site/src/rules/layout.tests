import ./examples { Example }
import ./sample_plans { garage, today }

test "a wire goes round a card that's in its way" {
  plan = garage()
  routed = wires(plan.steps, plan.links)
  expect routed[0].curve.path() == "M 184,40 C 236,40 248,40 300,40"
  expect routed[2].curve.bend != 0.0
  expect routed[2].curve.crossings([card_at(plan.steps[1].spot)]) == 0
}

test "no label in an example covers a card or another label" {
  for example in Example.all {
    plan = example.plan(today)
    var taken = plan.steps.map(step => card_at(step.spot))
    for wire in wires(plan.steps, plan.links) {
      expect is_free(label_at(wire.label), taken)
      taken.push(label_at(wire.label))
    }
  }
}
