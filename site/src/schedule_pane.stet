// The pane under the board, which has the plan's dates, or else the conflict that leaves it with
// none.
import widgets/tabs
import ./conflict_panel { ConflictPanel }
import ./dates_table { DatesTable, DownloadDates }
import ./desk
import ./timeline { Timeline, TrialBar }

table Form | title: Str {
  timeline | "Timeline"
  dates    | "Dates"
}

var shown = Form.timeline

pub view SchedulePane() {
  if desk.conflict is some(conflict) {
    <ConflictPanel conflict={conflict}/>
  } else if desk.plan.steps.is_empty() {
    <p class="nothing-yet muted">"Each step’s window will show here."</p>
  } else {
    <Schedule/>
  }
}

view Schedule() {
  <section class="schedule" aria-label="Schedule">
    <header>
      <tabs.Tabs
        id="forms"
        aria-label="Show as"
        items={Form.all}
        selected={@shown}
        on.select={
          @shown = value
          desk.end_trial()
        }
      >
        view label(tab) { {tab.title} }
      </tabs.Tabs>
      if @shown == :timeline { <TrialBar/> } else { <DownloadDates/> }
    </header>
    <tabs.Panel id="forms" class="form">
      if @shown == :timeline { <Timeline/> } else { <DatesTable/> }
    </tabs.Panel>
  </section>
}
