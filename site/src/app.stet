// Permits Before They Expire: a planner that finds the window for ordering each document.
import extra/panes { Pane, Panes }
import widgets/dialog
import widgets/toasts
import widgets/tooltips
import ./board { Board }
import ./commands
import ./desk
import ./editors { OpenEditor }
import ./masthead { Masthead }
import ./schedule_pane { SchedulePane }
import ./sidebar { Sidebar }
import ./verdict { Verdict }

const halves = [
  Pane { label: "Board", least: 140 },
  Pane { label: "Schedule", size: 330, least: 140 },
]

view Page() {
  <div class="app" on.keydown={commands.press(event)}>
    <Masthead/>
    <main>
      <div>
        if desk.is_unreadable {
          <p class="alert danger" role="alert">
            "The plans saved in this browser couldn’t be read, so this is the example. A copy of them is kept if you go on."
          </p>
        }
        <Verdict/>
      </div>
      <Panes panes={halves} is_stacked={true}>
        view pane(index) {
          if index == 0 { <Board key={desk.job.id}/> } else { <SchedulePane/> }
        }
      </Panes>
    </main>
    <Sidebar/>
    <OpenEditor/>
    <commands.Help/>
    <dialog.ConfirmDialog/>
    <toasts.ToastList/>
    <tooltips.Tooltips/>
  </div>
}
