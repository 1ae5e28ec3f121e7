// A workable plan's steps with their windows, in the orders that the page lists them in.
import ./network { Window }
import ./plan { Plan, Step }
import ./schedule { Outcome }

pub data Entry { step: Step, window: Window }

// In the order that the cards are read on the board, which stays the same as dates are pinned.
pub fn entries(plan: Plan, outcome: Outcome) -> List<Entry> {
  :workable(windows) = outcome else return []
  List
    .filled_by(windows.size, i => Entry { step: plan.steps[i], window: windows[i] })
    .sorted_by(entry => (entry.step.spot.x, entry.step.spot.y))
}

// The steps that are still to do, with the one whose window closes first at the top.
pub fn to_do(all: [Entry]) -> List<Entry> {
  all
    .filter(entry => entry.step.pin is none)
    .sorted_by(entry => (entry.window.latest else Int.max_value(), entry.window.earliest))
}
