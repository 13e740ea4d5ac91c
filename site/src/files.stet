// Taking a project out of the browser, and putting another in its place.
import browser
import json
import widgets/dialog
import widgets/toasts
import ./on_show
import ./project { Project }
import ./rules/phone { Phone }
import ./saving
import ./selection

// The largest phone's file is under a tenth of this.
const largest_file = 1_000_000

pub fn download() {
  text = json.pretty(json.encode(saving.project))
  Files.download(File([text], "phone-power-tree.json"))
}

pub action open_file(file: File) {
  queue if running

  if Files.size(file) > largest_file { return refuse("It's too large to be a phone.") }
  text = await Files.read_text(file) else return refuse("It isn't text.")
  project = json.decode<Project>(text) catch problem {
    return refuse("It isn't a phone from this page: {problem}")
  }

  await offer("Open {Files.name(file)}?", project)
}

fn refuse(reason: Str) {
  toasts.show("That file wasn't opened. {reason}", kind: :error, duration: 10s)
}

pub action start_over(question: Text, phone: Phone) {
  skip if running

  await offer(question, Project(phone))
}

fn offer(question: Str, project: Project) {
  detail = "It replaces the phone that's here. Undo brings that back, until the page is reloaded."
  if await dialog.confirm(question, detail: detail, accept: "Replace") { open(project) }
}

// Another project's ids mean other things, so nothing stays selected.
pub fn open(next: Project) {
  saving.set_project(next)
  selection.select(none)
  on_show.show_activity(next.phone.activities[0].id)
}
