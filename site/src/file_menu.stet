// Starting again, and plans as files.
import browser
import icons { Icon }
import json
import widgets/dialog
import widgets/menus
import widgets/toasts
import ./document
import ./editor
import ./offers/offering
import ./rules/examples { Example }
import ./rules/plan { Plan, read_plan }

// Undo only lasts until the page is closed, so it asks before it replaces a plan of her own.
action replace_plan(plan: Plan) {
  skip if running

  is_own = plan != document.saved and Example.all.all(example => example.plan() != document.saved)
  if is_own {
    is_agreed = await dialog.confirm(
      "Replace your plan?",
      detail: "Undo can only bring it back until you close or reload this page. To have it for later, save it as a file first.",
      accept: "Replace it",
      decline: "Keep it",
      is_destructive: true,
    )

    if not is_agreed { return }
  }

  if plan != document.saved { toasts.show("Undo brings back the plan that you had.") }
  editor.choose(if plan.faces.is_empty() { :hip } else { :select })
  editor.select(none)
  offering.close()
  document.commit(plan)
  editor.fit()
}

var files_read = 0

action open_file(file: File) {
  queue if running

  text = await Files.read_text(file) else ""
  if read_plan(text) is some(plan) {
    replace_plan(plan)
  } else {
    toasts.show("That file isn’t a gutter plan, so nothing has changed.", kind: :error)
  }

  // A new key replaces the field, so that the same file can be chosen again.
  @files_read += 1
}

task warn_of_unreadable_plan {
  run while document.is_unreadable

  toasts.show("The plan in this browser couldn’t be read, so this is the example.", kind: :warning)
}

pub view FileMenu() {
  <menus.Menu class="ghost" aria-label="File">
    view label() {
      <Icon name={icons.folder_open}/><span class="wide-only">"File"</span>
    }
    for example in Example.all {
      <menus.MenuItem on.click={replace_plan(example.plan())}>
        "New: {example.label}"
      </menus.MenuItem>
    }
    <hr/>
    <menus.MenuItem on.click={Window.click_match("#plan-file", 0)}>"Open a file…"</menus.MenuItem>
    <menus.MenuItem
      on.click={Files.download(File([json.encode(document.saved)], "gutter-plan.json"))}
    >
      "Save as a file"
    </menus.MenuItem>
  </menus.Menu>
  <input
    type="file"
    id="plan-file"
    class="sr-only"
    tabindex="-1"
    aria-label="Plan file"
    accept=".json,application/json"
    key={@files_read}
    on.change={for file in event.files { open_file(file) }}
  />
}
