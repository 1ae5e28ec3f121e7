// A workable plan's steps with their windows, in the orders that the page lists them in.
import ./network { Window }
import ./plan { Plan, Step }

pub data Entry { step: Step, window: Window }

// In the order that the cards are read on the board, which stays the same as dates are pinned.
pub fn entries(plan: Plan, windows: [Window]) -> List<Entry> {
  require windows.size == plan.steps.size

  List
    .filled_by(windows.size, i => Entry { step: plan.steps[i], window: windows[i] })
    .sorted_by(entry => (entry.step.spot.x, entry.step.spot.y))
}
