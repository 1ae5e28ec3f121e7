// The claim about handlers lets Undo and Redo do anything, so they're compared with a plain model.
import json
import random
import test_tabs { BrowserTab, open_tab }
import ./helpers { card, saved_binder, store_plans }
import ./rules/binder { Binder }
import ./rules/plan { Plan, Step }

with test_tabs

fn saved_plan(tab: BrowserTab) -> Plan { saved_binder(tab).job(1).plan }

fn save_from_another_tab(tab: BrowserTab, make_change: fn(edit Binder)) {
  var binder = saved_binder(tab)
  make_change(edit binder)
  store_plans(tab, json.encode(binder))
}

fn next_button(step: Step) -> Str {
  if step.pin is none { "Pin" } else if step.ready is none { "Record" } else { "Unpin" }
}

test "Undo and Redo retrace her changes, until another tab changes that same plan" {
  set_time_limit(120s)
  var rng = random.new(each(0..4))
  tab = open_tab("/")

  // The plan has been each of these in turn, and is now the one at `at`.
  var versions: List<Plan> = [saved_plan(tab)], at = 0
  for turn in 0..30 {
    match rng.below(10) {
      0..=2 => {
        // The first step begins pinned, so favoring it brings ready dates into play.
        position = if rng.chance(0.5) { 0 } else { rng.below(versions[at].steps.size) }
        step = copy versions[at].steps[position]
        tab.press_in(card(step.details.name), "enter")
        tab.press_in(next_button(step), "enter")
        versions.truncate(at + 1)
        versions.push(saved_plan(tab))
        at += 1
      }
      3..=5 => {
        tab.press("ctrl+z")
        at = max(at - 1, 0)
      }
      6..=7 => {
        tab.press("ctrl+shift+z")
        at = min(at + 1, versions.size - 1)
      }
      8 => save_from_another_tab(tab, binder => _ = binder.add(Plan("Job {turn}")))
      else => {
        var renamed = copy versions[at]
        renamed.rename("Name {turn}")
        save_from_another_tab(tab, binder => binder.replace(1, copy renamed))
        (versions, at) = ([renamed], 0)
      }
    }

    expect saved_plan(tab) == versions[at]
    expect tab.is_enabled("Undo") == (at > 0) and tab.is_enabled("Redo") == (at < versions.size - 1)
  }
}
