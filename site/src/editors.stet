// Which of the dialogs that edit a plan is open. Each works on a draft, so closing one changes
// nothing.
import widgets/toasts
import ./desk
import ./link_dialog { LinkDialog }
import ./rules/plan { Spot, StepId, max_steps }
import ./renewal_dialog { RenewalDialog }
import ./rules/renewal { Renewal, renewal_of }
import ./step_dialog { StepDialog }

pub type Editor =
  | new_step(spot: Spot, after: StepId?)
  | step(id: StepId)
  | link(from: StepId?, to: StepId?)
  | renewal(suggested: Renewal)

fn Editor.steps(self) -> List<StepId> {
  ids: List<StepId?> = match self {
    :new_step(_, _) => []
    :step(id) => [id]
    :link(from, to) => [from, to]
    :renewal(suggested) => [suggested.original]
  }

  ids.filter_map(id => id)
}

// An editor belongs to the job and the steps that it was opened on, which another tab may remove.
var opened: (Int, Editor)? = none

pub live current: Editor? = if @opened is some((job_id, editor))
    and job_id == desk.job.id
    and editor.steps().all(id => desk.plan.step(id) is not none) {
  editor
} else {
  none
}

// Otherwise it would open again on the next step to be given that id.
task close_for_good {
  run while @opened is not none and @current is none

  close()
}

pub fn open(editor: Editor) {
  if editor is :new_step(_, _) and desk.plan.is_full() {
    return toasts.show("A plan can have up to {max_steps} steps.", kind: :warning)
  }

  @opened = (desk.job.id, editor)
}

pub fn close() { @opened = none }

pub view OpenEditor() {
  match @current {
    some(:new_step(spot, after)) => <StepDialog key={spot} step={none} spot={spot} after={after}/>
    some(:step(id)) => if desk.plan.step(id) is some(step) {
      <StepDialog key={id} step={step} spot={step.spot}/>
    }
    some(:link(from, to)) => <LinkDialog key={(from, to)} first={from} second={to}/>
    some(:renewal(suggested)) => if desk.plan.step(suggested.original) is some(original) {
      <RenewalDialog key={original.id} suggested={renewal_of(original, suggested.serves)}/>
    }
    none => {}
  }
}
