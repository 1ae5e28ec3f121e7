import ./model
import ./plan { quoted }
import ./sample_plans { drawn_plans, garage, plan_of, today, with_ranges }

// The survey was ready 30 days ago and is good for 60, but the permit is at least 35 days off.
fn stale_garage() -> Plan {
  var plan = garage()
  plan.set_pin(1, today - 40)
  plan.wire(Link { from: 1, to: 3, wait: 2, max_age: 60 })
  plan
}

fn new_survey(is_extension: Bool) -> Renewal {
  Renewal { original: 1, serves: [3], name: "New survey", quote: Quote { takes: 4 }, is_extension }
}

fn renewal_window(plan: Plan) -> (Int, Int?)? {
  :workable(windows) = solve(plan, today) else return none
  (windows[3].earliest - today, windows[3].latest.map(day => day - today))
}

test "a renewal takes over the stale link with its wait and age, and leaves the others" {
  var plan = stale_garage()
  expect solve(plan, today) is :impossible(_)
  expect renew(edit plan, new_survey(false)) == 4
  expect plan.links == [
    Link { from: 1, to: 2 },
    Link { from: 2, to: 3, wait: 5 },
    Link { from: 4, to: 3, wait: 2, max_age: 60 },
    Link { from: 1, to: 4 },
  ]
  expect renewal_window(plan) == (0, some(87))
}

test "an extension has to be asked for before the original expires" {
  var plan = stale_garage()
  _ = renew(edit plan, new_survey(true))
  expect renewal_window(plan) == (0, some(30))
}

test "a link with no maximum age has nothing to renew" {
  var plan = stale_garage()
  expect renew(edit plan, Renewal { ..new_survey(false), serves: [2] }) is none
  expect plan == stale_garage()
}

test "an extension that serves two steps is due when the first of their ages runs out" {
  var plan = stale_garage()
  plan.wire(Link { from: 1, to: 2, max_age: 45 })
  _ = renew(edit plan, Renewal { ..new_survey(true), serves: [2, 3] })
  expect plan.link(1, 4)?.max_age == 45
}

test "a full plan refuses a renewal, as it said it would, and is left as it was" {
  var plan = stale_garage()
  while not plan.is_full() {
    _ = plan.add_step(Details { name: "Step" }, plan.steps[0].spot)
  }

  before = copy plan
  expect prospect(plan, new_survey(false), today) == :refused
  expect renew(edit plan, new_survey(false)) is none and plan == before
}

test "a renewal is said to repair a plan just when the model finds that it does" (
  seed: Int,
  is_extension: Bool,
) {
  set_time_limit(120s)
  for plan in drawn_plans(seed, 8) {
    for link in plan.links.filter(each => each.max_age is not none) {
      renewal = Renewal {
        ..suggest(plan, link, today) else panic("its step is there"),
        is_extension,
      }

      var after = copy plan
      added = renew(edit after, renewal) else panic("there's room")
      expect after.link(added, link.to) == Link { ..link, from: added }
      for need in plan.links.filter(each => each.to == link.from and each.max_age is not none) {
        expect after.links.has(need) and after.links.has(Link { ..need, to: added })
      }

      match prospect(plan, renewal, today) {
        :fits(entry) => expect entry.step.id == added
          and model.fits_with(after, today, plan.steps.size, entry.window.earliest)
        :misses(_) => expect not model.fits(after, today)
        :refused => expect false
      }
    }
  }
}

test "a renewal isn't said to help if its “at least” hides a worse conflict" {
  var plan = plan_of(
    [
      Details { name: "Survey", quote: quoted(4), deadline: today - 94 },
      Details { name: "Permit", quote: quoted(1), deadline: today + 122 },
      Details { name: "Hearing" },
    ],
    [
      Link { from: 3, to: 2, wait: 88, max_age: 131 },
      Link { from: 1, to: 3, max_age: 0 },
      Link { from: 1, to: 2, wait: 125, max_age: 128 },
    ],
  )
  plan.set_pin(1, today - 23)
  plan.set_pin(3, today - 16)
  slow = Renewal { ..new_survey(false), quote: Quote { takes: 60 } }
  :impossible(now) = solve(plan, today) else panic("the plan is workable")
  :misses(left) = prospect(plan, slow, today) else panic("the renewal repairs it")
  expect (now.miss, left.miss, model.worst_loop(renewed(plan, slow), today)) == (78, 76, 114)
  expect not is_progress(now, left)
}

// The figure that the page would show for the renewed plan, where fitting counts as 0.
fn figure_after(plan: Plan, renewal: Renewal) -> Int {
  after = renewed(plan, renewal)
  if model.fits(after, today) { return 0 }
  if model.days_late(after, today) is some(days) { return days }
  :impossible(impasse) = solve(after, today) else panic("the plan is workable")
  impasse.miss
}

test "Renew suggests the other unpinned uses just when that leaves a smaller figure" (seed: Int) {
  set_time_limit(120s)
  for plan in drawn_plans(seed, 7) {
    for link in plan.links.filter(each => each.max_age is not none) {
      var uses: List<StepId> = [link.to]
      for step in plan.steps {
        if step.id != link.to
            and step.pin is none
            and plan.link(link.from, step.id)?.max_age is not none {
          uses.push(step.id)
        }
      }

      suggested = suggest(plan, link, today) else panic("its step is there")
      for_one = figure_after(plan, Renewal { ..suggested, serves: [link.to] })
      for_all = figure_after(plan, Renewal { ..suggested, serves: uses })
      expect suggested.serves.sorted() == if for_all < for_one { uses.sorted() } else { [link.to] }
    }
  }
}

// Leaving nothing that fits is worse than any figure.
fn safe_figure_after(plan: Plan, renewal: Renewal) -> Int {
  after = renewed(plan, renewal)
  if not model.fits(after, today) { return Int.max_value() }
  if model.days_late(after, today, is_safe: true) is some(days) { return days }
  :impossible(impasse) = solve(after, today, basis: :safe) else panic("a schedule is safe")
  impasse.miss
}

test "for a safe schedule's conflict, the suggestion goes by the safe figures" (seed: Int) {
  set_time_limit(120s)
  for drawn in drawn_plans(seed, 7).filter(each => model.fits(each, today)) {
    plan = with_ranges(drawn, seed, 15)
    ages = plan.links.filter(each => each.max_age is not none)
    for link in ages {
      uses = ages
        .filter(use => use == link or (use.from == link.from and plan.step(use.to)?.pin is none))
        .map(use => use.to)
      suggested = suggest(plan, link, today, basis: :safe) else panic("its step is there")
      for_one = safe_figure_after(plan, Renewal { ..suggested, serves: [link.to] })
      for_all = safe_figure_after(plan, Renewal { ..suggested, serves: uses })
      expect suggested.serves.sorted() == if for_all < for_one { uses.sorted() } else { [link.to] }
    }
  }
}
