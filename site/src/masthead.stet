// The bar along the top of the page.
import icons { Icon }
import ./desk
import ./plan_menu { PlanMenu }

pub view Masthead() {
  <header class="masthead">
    <h1><Icon name={icons.hourglass}/>"Permits Before They Expire"</h1>
    <PlanMenu/>
    <div class="actions">
      <button
        class="icon ghost"
        aria-label="Undo"
        data-tip="Undo"
        disabled={not desk.can_undo}
        on.click={desk.undo()}
      >
        <Icon name={icons.undo_2}/>
      </button>
      <button
        class="icon ghost"
        aria-label="Redo"
        data-tip="Redo"
        disabled={not desk.can_redo}
        on.click={desk.redo()}
      >
        <Icon name={icons.redo_2}/>
      </button>
    </div>
  </header>
}
