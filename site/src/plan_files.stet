// Saves a plan as a file, and opens one, as a backup or to hand a job to a colleague.
import browser
import icons { Icon }
import json
import uploads
import widgets/toasts
import ./controls { IconButton }
import ./desk
import ./rules/plan { Plan }

// A full plan with every pair of steps wired is under half of this.
const max_file_bytes = 1_000_000

pub view FileButtons() {
  <uploads.FileButton
    class="icon ghost small"
    aria-label="Open a plan file"
    data-tip="Open a plan file"
    accept=".json"
    multiple={false}
    on.files={for file in value { open_file(file) }}
  >
    <Icon name={icons.file_up}/>
  </uploads.FileButton>
  <IconButton icon={icons.file_down} label="Save this plan as a file" on.click={save_file()}/>
}

fn save_file() {
  Files.download(File([json.encode(desk.plan)], "{desk.plan.name}.json"))
}

// The file becomes a plan of its own, so that opening one never replaces any work.
action open_file(file: File) {
  queue if running

  text = if Files.size(file) <= max_file_bytes { await Files.read_text(file) } else { none }

  // Any file with a "name" would pass for an empty plan, if fields that aren't known were skipped.
  opened = json.decode_strict<Plan>(text else "") catch _ {
    return toasts.show("That file isn’t a plan that was saved from this page.", kind: :error)
  }

  desk.add_job(opened)
}

pub view UnreadablePlans() {
  <p class="alert danger" role="alert">
    "The plans saved in this browser couldn’t be read, so this is the example. A copy of them is kept if you go on. "
    <button class="small" on.click={save_unreadable_text()}>
      <Icon name={icons.file_down}/>"Save them as a file"
    </button>
  </p>
}

fn save_unreadable_text() {
  text = desk.unreadable_text() else return
  Files.download(File([text], "Unreadable plans.txt"))
}
