// The plan that's open, and what follows from it.
import ./clock
import ./rules/agenda { Entry }
import ./rules/examples { Example }
import ./rules/schedule { solve }

pub var plan = Example.addition.plan(clock.today)

pub live outcome = solve(@plan, clock.today)

// There are none while the plan is impossible, since no date can be offered then.
pub live entries: List<Entry> = if @outcome is :workable(windows) {
  agenda.entries(@plan, windows)
} else {
  []
}
