// Starts, opens and downloads whole ranches.
import browser
import icons { Icon }
import json
import uploads
import widgets/dialog
import widgets/menus
import widgets/toasts
import ../rules/checks
import ../rules/files
import ../rules/ranch { Ranch }
import ../state
import ./ranch_forms { replacement_warning }

pub view RanchMenu() {
  <uploads.FileButton
    class="ghost"
    accept=".json"
    multiple={false}
    on.files={for file in value { open_file(file) }}
  >
    <Icon name={icons.folder_open}/>"Open"
  </uploads.FileButton>
  <button class="ghost" on.click={download()}><Icon name={icons.download}/>"Download"</button>
  <menus.Menu class="ghost icon" aria-label="More">
    view label() { <Icon name={icons.ellipsis}/> }
    <menus.MenuItem on.click={state.open_form(:rename)}>"Rename the ranch"</menus.MenuItem>
    <menus.MenuItem on.click={state.open_form(:new_ranch)}>"Start a new ranch"</menus.MenuItem>
    <menus.MenuItem disabled={state.is_example} on.click={load_example()}>
      "Load the example"
    </menus.MenuItem>
  </menus.Menu>
}

fn download() {
  Files.download(File([json.pretty(json.encode(state.ranch))], "{state.ranch.name}.json"))
}

action open_file(file: File) {
  queue if running

  text = await Files.read_text(file) else ""
  opened = files.read(text) catch refusal {
    return refuse(match refusal {
      :damaged => "That isn’t a ranch from this page, or it’s damaged."
      :mistake(problem) => "That file has a mistake in it. {problem}"
    })
  }

  await offer(opened)
}

fn refuse(why: Str) { toasts.show("{why} Nothing was changed.", kind: :error) }

action load_example() {
  skip if running

  await offer(state.example_ranch)
}

// There's nothing to lose if the example is showing.
fn offer(next: Ranch) {
  proved require next == state.example_ranch or checks.is_sensible(next)

  if state.is_example
      or await dialog.confirm(
        "Open {next.name}?",
        detail: replacement_warning(),
        accept: "Replace",
      ) {
    state.replace_ranch(next)
  }
}
