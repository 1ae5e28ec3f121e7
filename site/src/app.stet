// Permits Before They Expire: a planner that finds the window for ordering each document.
import extra/panes { Pane, Panes }
import widgets/tooltips
import ./board { Board }
import ./masthead { Masthead }
import ./sidebar { Sidebar }
import ./timeline { Timeline, TrialBar }
import ./verdict { Verdict }

const halves = [
  Pane { label: "Board", least: 140 },
  Pane { label: "Schedule", size: 330, least: 140 },
]

view Page() {
  <div class="app">
    <Masthead/>
    <main>
      <Verdict/>
      <Panes panes={halves} is_stacked={true}>
        view pane(index) {
          if index == 0 { <Board/> } else { <Schedule/> }
        }
      </Panes>
    </main>
    <Sidebar/>
    <tooltips.Tooltips/>
  </div>
}

view Schedule() {
  <section class="schedule" aria-label="Schedule">
    <header><TrialBar/></header>
    <Timeline/>
  </section>
}
