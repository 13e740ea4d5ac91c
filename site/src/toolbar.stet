import icons { Icon }
import uploads
import widgets/menus
import ./about { About }
import ./assembling
import ./example
import ./files
import ./rules/edits
import ./saving

pub view Toolbar() {
  <div class="toolbar row end">
    <button
      class="ghost"
      aria-label="Add a regulator"
      on.click={assembling.add_regulator(:battery)}
    >
      <Icon name={icons.plus}/>"Regulator"
    </button>
    <button
      class="ghost"
      aria-label="Add a component"
      on.click={assembling.add_component(:battery)}
    >
      <Icon name={icons.plus}/>"Component"
    </button>
    <Tool label="Undo" disabled={not saving.can_undo} on.click={saving.undo_change()}>
      <Icon name={icons.undo_2}/>
    </Tool>
    <Tool label="Redo" disabled={not saving.can_redo} on.click={saving.redo_change()}>
      <Icon name={icons.redo_2}/>
    </Tool>
    <uploads.FileButton
      class="ghost icon"
      aria-label="Open a file"
      data-tip="Open a file"
      accept=".json,application/json"
      multiple={false}
      on.files={for file in value { files.open_file(file) }}
    >
      <Icon name={icons.folder_open}/>
    </uploads.FileButton>
    <More/>
  </div>
}

view Tool(label: Str, children: view(), ...button) {
  <button class="ghost icon" aria-label={label} data-tip={label} ...>children()</button>
}

view More() {
  var shows_about = false

  <menus.Menu class="ghost icon" aria-label="More">
    view label() { <Icon name={icons.ellipsis}/> }
    <menus.MenuItem on.click={files.download()}>"Download this phone"</menus.MenuItem>
    <menus.MenuItem on.click={files.start_over("Start from a bare battery?", edits.bare_phone())}>
      "Start from a bare battery"
    </menus.MenuItem>
    <menus.MenuItem on.click={files.start_over("Go back to the example?", example.phone())}>
      "Go back to the example"
    </menus.MenuItem>
    <menus.MenuItem on.click={@shows_about = true}>"How it's worked out"</menus.MenuItem>
  </menus.Menu>
  if @shows_about { <About on.close={@shows_about = false}/> }
}
