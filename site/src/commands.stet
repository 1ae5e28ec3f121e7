// The page's keyboard shortcuts, which its buttons share.
import widgets/dialog { Dialog }
import widgets/shortcuts { Command }
import ./desk
import ./editors
import ./rules/placing { next_spot }
import ./rules/tidy { tidy }
import ./sketching

type Action = add_step | edit_step | remove_step | undo | redo | tidy | show_all | back_out | help

// As a constant, this would stop the claims in app.stet from being proved.
live commands: List<Command<Action>> = [
  Command { id: :add_step, label: "Add a step", keys: "n" },
  Command { id: :edit_step, label: "Edit the selected step", keys: "e" },
  Command { id: :remove_step, label: "Remove the selected step", keys: "delete" },
  Command { id: :undo, label: "Undo", keys: "mod+z" },
  Command { id: :redo, label: "Redo", keys: "mod+shift+z" },
  Command { id: :tidy, label: "Tidy the board", keys: "t" },
  Command { id: :show_all, label: "Show the whole board", keys: "f" },
  Command { id: :back_out, label: "Let go of a drag, a trial or the selection", keys: "escape" },
  Command { id: :help, label: "Show these shortcuts", keys: "?" },
]

var listener = shortcuts.Listener()
var shows_help = false

pub fn press(event: KeyEvent) {
  // A dialog keeps its keys to itself, but a menu lets through those that it has no use for.
  if not Window.find("[role=menu]", "role").is_empty() { return }

  if @listener.press(event, @commands) is some(chosen) { run(chosen) }
}

fn run(chosen: Action) {
  // A drag is abandoned first, since the plan or the board is about to change under it.
  was_dragging = sketching.let_go()
  match chosen {
    :add_step => add_step()
    :edit_step => editors.open(:step(desk.selected?.id else return))
    :remove_step => desk.remove_step(desk.selected?.id else return)
    :undo => desk.undo()
    :redo => desk.redo()
    :tidy => tidy_board()
    :show_all => sketching.show_all()
    :back_out => if not was_dragging { back_out() }
    :help => show_help()
  }
}

// Buttons call these and not `run`, which can also remove a step or undo a pin.
pub fn add_step() { editors.open(:new_step(next_spot(desk.plan.steps), none)) }

pub fn tidy_board() {
  desk.change(draft => tidy(edit draft))
  sketching.show_all()
}

pub fn show_help() { @shows_help = true }

fn back_out() {
  if desk.trial is none { desk.select(none) } else { desk.end_trial() }
}

pub view Help() {
  if @shows_help {
    <Dialog aria-label="Keyboard shortcuts" on.close={@shows_help = false}>
      <div class="stack">
        <h2>"Keyboard shortcuts"</h2>
        <shortcuts.Sheet commands={@commands}/>
        <p class="muted">
          "The arrow keys move a card, or try dates along a bar. Enter pins the date that’s being tried."
        </p>
        <button on.click={@shows_help = false}>"Done"</button>
      </div>
    </Dialog>
  }
}
