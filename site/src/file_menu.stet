// Saving a plan as a file, opening one, and starting again. Undo takes back any of them.
import browser
import icons { Icon }
import json
import router
import uploads
import widgets/dialog
import widgets/menus { Menu, MenuItem }
import widgets/toasts
import ./example
import ./parts/controls { Flag }
import ./party
import ./rules/edits
import ./rules/plan { Plan }
import ./rules/reading

var is_opening = false

fn download() {
  party.catch_up([])
  Files.download(File([json.encode(party.plan)], "{party.plan.title}.json"))
  if reading.repeated_name(party.plan) is some((first, second)) {
    toasts.show(
      "That file won't open, since it has both {first} and {second}. Rename one, and save it again.",
      kind: :warning,
      duration: 0s,
    )
  }
}

fn download_unreadable() {
  if party.unreadable_text() is some(text) {
    Files.download(File([text], "Unreadable plan.json"))
  } else {
    toasts.show("That plan is no longer in this browser.", kind: :error)
  }
}

action open_file(file: File) {
  queue if running

  if await Files.read_text(file) is some(text) and reading.read_file(text) is some(opened) {
    @is_opening = false
    switch_to(opened)
  } else {
    toasts.show("That file isn't a Party Pots plan, so nothing has changed.", kind: :error)
  }
}

fn start_new_party() {
  if party.change([:party], edits.start_new_party) { show_opened() }
}

// Undo doesn't outlast a reload, so this asks before her whole recipe book goes.
action replace_kitchen(next: Plan) {
  skip if running

  detail = "To keep them, save to a file first."
  if await dialog.confirm(
    "Replace your recipes, pots and prices?",
    detail: detail,
    accept: "Replace",
    is_destructive: true,
  ) {
    switch_to(next)
  }
}

fn switch_to(next: Plan) {
  party.change([], it => it = copy next)
  show_opened()
}

fn show_opened() {
  router.push("/")
  toasts.show("Opened {party.plan.title}. Undo brings back the plan that you had.")
}

pub view FileMenu() {
  <Menu class="ghost" aria-label="File">
    view label() {
      <Icon name={icons.folder_open}/><span class="wide-only">"File"</span>
    }
    <MenuItem on.click={download()}>"Save to a file"</MenuItem>
    <MenuItem on.click={@is_opening = true}>"Open a file"</MenuItem>
    <hr/>
    <MenuItem on.click={start_new_party()}>"New party, same kitchen"</MenuItem>
    <MenuItem on.click={replace_kitchen(Plan { title: "New party" })}>
      "New party, empty kitchen"
    </MenuItem>
    <MenuItem on.click={replace_kitchen(example.party())}>"Back to the example"</MenuItem>
  </Menu>
}

pub view OpenDialog() {
  if not @is_opening { return }
  <dialog.Dialog aria-label="Open a plan" on.close={@is_opening = false}>
    <div class="stack">
      <h2>"Open a plan"</h2>
      <p>"Its guests, recipes, pots and prices take the place of the ones here."</p>
      <uploads.DropZone class="empty" on.files={for file in value { open_file(file) }}>
        "Drop a saved file here, or"
        <uploads.FileButton
          accept=".json"
          multiple={false}
          on.files={for file in value { open_file(file) }}
        >
          "Choose a file"
        </uploads.FileButton>
      </uploads.DropZone>
      <button on.click={@is_opening = false}>"Cancel"</button>
    </div>
  </dialog.Dialog>
}

pub view UnreadableNotice() {
  if not party.is_unreadable { return }
  <Flag>
    <div class="row" style.justify-content="space-between">
      <span>"The plan saved in this browser couldn't be read, so this is the example."</span>
      <button class="screen-only" on.click={download_unreadable()}>
        "Save its text as a file"
      </button>
    </div>
  </Flag>
}
