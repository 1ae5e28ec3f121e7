// The menu of plans, for opening, starting, renaming and deleting them.
import icons { Icon }
import unicode
import widgets/dialog { Dialog }
import widgets/menus { Menu, MenuItem, RadioItem }
import ./clock
import ./desk
import ./following { Follow }
import ./rules/examples { Example }
import ./rules/plan { Name, Plan }

type Naming = new_plan | this_plan

pub view PlanMenu() {
  var naming: Naming? = none

  // Another tab may delete the plan that's being renamed.
  task stop_renaming {
    restart on desk.job.id

    if @naming == :this_plan { @naming = none }
  }

  fn start_plan(name: Name) {
    desk.add_job(Plan(name))
    @naming = none
  }

  fn rename(name: Name) {
    if desk.change(draft => draft.rename(name)) { @naming = none }
  }

  <Menu class="plan-menu" popup_label="Plans">
    view label() {
      <Icon name={icons.folder_open}/> <span>{desk.plan.name}</span> <Icon
        name={icons.chevron_down}
      />
    }
    for job in desk.jobs {
      <RadioItem checked={job.id == desk.job.id} on.click={desk.open_job(job.id)}>
        {job.plan.name}
      </RadioItem>
    }
    <hr/>
    <MenuItem on.click={@naming = :new_plan}>"New plan…"</MenuItem>
    for example in Example.all {
      <MenuItem on.click={desk.add_job(example.plan(clock.today))}>
        "Example: {example.title}"
      </MenuItem>
    }
    <hr/>
    <MenuItem on.click={@naming = :this_plan}>"Rename this plan…"</MenuItem>
    <MenuItem on.click={delete_plan()}>"Delete this plan…"</MenuItem>
  </Menu>
  match @naming {
    some(:new_plan) => <NameDialog
      title="New plan"
      stored=""
      on.name={start_plan(value)}
      on.close={@naming = none}
    />
    some(:this_plan) => <NameDialog
      title="Rename this plan"
      stored={desk.plan.name}
      on.name={rename(value)}
      on.close={@naming = none}
    />
    none => {}
  }
}

action delete_plan() {
  skip if running

  id = desk.job.id
  question = "Delete “{desk.plan.name}”?"
  if await dialog.confirm(
    question,
    detail: "This can’t be undone.",
    accept: "Delete",
    is_destructive: true,
  ) {
    desk.delete_job(id)
  }
}

view NameDialog(title: Str, stored: Text, on.name: Name, on.close) {
  var typed: Text = stored
  live name = Name.of(unicode.trim(@typed))

  <Follow field={edit @typed} value={stored}/>
  <Dialog aria-label={title} on.close={on.close()}>
    <form on.submit={on.name(copy @name else return)}>
      <h2>{title}</h2>
      <label>"Name of the job" <input autofocus maxlength="60" value={edit @typed}/></label>
      <footer>
        <button type="button" on.click={on.close()}>"Cancel"</button>
        <button class="primary" disabled={@name is none}>"Save"</button>
      </footer>
    </form>
  </Dialog>
}
