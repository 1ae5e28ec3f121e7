// Permits Before They Expire: a planner that finds the window for ordering each document.
import extra/panes { Pane, Panes }
import widgets/tooltips
import ./board { Board }
import ./desk
import ./timeline { Timeline }

const halves = [
  Pane { label: "Board", least: 140 },
  Pane { label: "Schedule", size: 320, least: 140 },
]

view Page() {
  <div class="app">
    <header><h1>{desk.plan.name}</h1></header>
    <main>
      <Panes panes={halves} is_stacked={true}>
        view pane(index) {
          if index == 0 { <Board/> } else { <Timeline/> }
        }
      </Panes>
    </main>
    <tooltips.Tooltips/>
  </div>
}
