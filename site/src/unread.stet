// Saved phones that couldn't be read, which are on offer until they're discarded.
import browser
import storage
import widgets/dialog
import ./example
import ./saving { saved_key }
import ./workbench

var texts = List<Text>()
live other_tabs = storage.watch(saved_key, on.outside_change: look())

task follow_saves {
  restart on saving.project, saving.is_unreadable

  look()
}

// Such a text is in the slot until the next save moves it to "project.unread", or if that's taken
// to "project.unread.2" and so on.
fn keys() -> List<Text> {
  Storage.keys(:local).filter(key => {
    key.starts_with("{saved_key}.unread") or (key == saved_key and saving.is_unreadable)
  })
}

fn look() {
  @texts = Set.of(keys().filter_map(key => Storage.get(:local, key))).keys()
}

// This goes by the text, since another tab's save may have moved it while the question was open.
pub fn discard(text: Str) {
  for key in keys() {
    if Storage.get(:local, key) != text { continue }
    _ = Storage.set(:local, key, none)
    if key == saved_key { saving.save_again() }
  }

  look()
}

action ask_to_discard(text: Text) {
  skip if running

  question = "Discard the phone that couldn't be read?"
  detail = "Undo won't bring it back, so download it first if you may need it."
  if await dialog.confirm(question, detail: detail, accept: "Discard", is_destructive: true) {
    discard(text)
  }
}

fn download(text: Str) { Files.download(File([text], "unreadable-phone.json")) }

pub view Unread() {
  for text in @texts {
    <div class="unread alert warning" role="alert">
      <p>
        if saving.is_unreadable and workbench.phone == example.phone() {
          "A phone that was saved in this browser couldn't be read, so this is the example."
        } else {
          "A phone that was saved in this browser couldn't be read, and has been kept."
        }
      </p>
      <button class="small" on.click={download(text)}>"Download it"</button>
      <button class="small" on.click={ask_to_discard(text)}>"Discard it"</button>
    </div>
  }
}
