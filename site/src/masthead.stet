// The bar along the top of the page.
import icons { Icon }
import ./desk
import ./commands
import ./controls { IconButton }
import ./plan_files { FileButtons }
import ./plan_menu { PlanMenu }

pub view Masthead() {
  <header class="masthead">
    <h1><Icon name={icons.hourglass}/>"Permits Before They Expire"</h1>
    <PlanMenu/>
    <div class="actions">
      <IconButton
        class="wide-only"
        icon={icons.keyboard}
        label="Keyboard shortcuts"
        on.click={commands.show_help()}
      />
      <FileButtons/>
      <HistoryButtons/>
      <button class="primary" on.click={commands.add_step()}>
        <Icon name={icons.plus}/>"Add step"
      </button>
    </div>
  </header>
}

view HistoryButtons() {
  <IconButton icon={icons.undo_2} label="Undo" disabled={not desk.can_undo} on.click={desk.undo()}/>
  <IconButton icon={icons.redo_2} label="Redo" disabled={not desk.can_redo} on.click={desk.redo()}/>
}
