// Permits Before They Expire: a planner that finds the window for ordering each document.
import extra/panes { Pane, Panes }
import widgets/dialog
import widgets/toasts
import widgets/tooltips
import ./board { Board }
import ./commands
import ./desk
import ./editors { OpenEditor }
import ./masthead { Masthead }
import ./plan_files { UnreadablePlans }
import ./schedule_pane { SchedulePane }
import ./sidebar { Sidebar }
import ./verdict { Verdict }
import ./pinning
import ./timeline
import ./inspector

// Real dates never move. These claims cover every handler, including those that are added later.
claim before desk.save(_, purpose, was, now) { purpose.allows(was, now) }

claim never uses desk.save except [
  desk.change,
  desk.pin,
  desk.correct_pin,
  desk.record_ready,
  desk.unpin,
  desk.remove_step,
  desk.undo,
  desk.redo,
]

// A pinned step is only removed after a yes.
claim before desk.save(_, purpose, was, _) {
  if purpose is :removing(id) and was.step(id)?.pin is not none { dialog.confirm returned true }
}

// Nor does a removal cost a step that remains a maximum age, without one.
claim before desk.save(_, purpose, was, now) {
  if purpose is :removing(id) and any link in was.links {
    link.max_age is not none and link.to != id and not now.links.has(link)
  } {
    dialog.confirm returned true
  }
}

// Only the controls that are meant to can touch a pin or a recorded ready date.
claim never uses desk.pin except [pinning.PinForm, desk.pin_trial]
claim never uses desk.pin_trial except [timeline.Slider, timeline.TrialBar]
claim never uses desk.correct_pin except [pinning.CorrectionForm]
claim never uses desk.record_ready except [pinning.ReadyForm]
claim never uses desk.unpin except [inspector.UnpinButton]
claim never uses desk.remove_step except [inspector.RemoveButton, commands.press]
claim never uses desk.undo except [masthead.HistoryButtons, commands.press]
claim never uses desk.redo except [masthead.HistoryButtons, commands.press]

// There's no other way to change a saved plan, apart from deleting it, which asks first.
claim never uses Storage.set except [
  desk.save,
  desk.add_job,
  desk.open_job,
  desk.delete_job,
  desk.keep_first_binder,
]

claim before desk.delete_job(_) { dialog.confirm returned true }

const narrow_screen = "(max-width: 860px)"

const halves = [
  Pane { label: "Board", least: 140 },
  Pane { label: "Schedule", size: 336, least: 140 },
]

view Page() {
  <div class="app" on.keydown={commands.press(event)}>
    <Masthead/>
    <main>
      <div>
        if desk.is_unreadable { <UnreadablePlans/> }
        <Verdict/>
      </div>
      <Workspace/>
    </main>
    <Sidebar/>
    <OpenEditor/>
    <commands.Help/>
    <dialog.ConfirmDialog/>
    <toasts.ToastList/>
    <tooltips.Tooltips/>
  </div>
}

// Panes that each scroll would be cramped on a phone, so there the two are simply stacked.
view Workspace() {
  var is_narrow = Window.matches_media(narrow_screen)

  task follow_the_window {
    loop {
      await Window.wait_for(["resize"])
      @is_narrow = Window.matches_media(narrow_screen)
    }
  }

  if @is_narrow {
    <div class="short-board"><Board key={desk.job.id}/></div>
    <SchedulePane/>
  } else {
    <Panes panes={halves} is_stacked={true}>
      view pane(index) {
        if index == 0 { <Board key={desk.job.id}/> } else { <SchedulePane/> }
      }
    </Panes>
  }
}
