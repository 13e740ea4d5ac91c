// Phone Power Tree: what each component of a phone costs its battery, and what rewiring would gain.
import icons { Icon }
import widgets/dialog
import widgets/shortcuts
import widgets/tabs
import widgets/toasts
import widgets/tooltips
import ./diagram/diagram { Diagram }
import ./diagram/steady { Steady }
import ./files
import ./panel/panel { Panel }
import ./pending_click
import ./problems { Problems }
import ./saving
import ./summary { ActivityTabs, Summary }
import ./tables/charges { Charges }
import ./tables/schedule { Schedule }
import ./toolbar { Toolbar }
import ./unread { Unread }

// Only one phone is saved, and Undo doesn't outlast a reload, so replacing it takes a yes.
claim before files.open(_) { dialog.confirm returned true }

// Nothing brings back a phone that couldn't be read, so discarding one takes a yes too.
claim before unread.discard(_) { dialog.confirm returned true }

type Shortcut = undo | redo

const commands = [
  shortcuts.Command { id: Shortcut.undo, label: "Undo", keys: "mod+z" },
  shortcuts.Command { id: Shortcut.redo, label: "Redo", keys: "mod+shift+z" },
]

fn run(shortcut: Shortcut) {
  match shortcut {
    :undo => saving.undo_change()
    :redo => saving.redo_change()
  }
}

// A field is saved when it loses the focus, which a reload or a closed tab doesn't take from it.
task leave_field_with_page {
  loop {
    await Window.wait_for(["pagehide"])
    pending_click.end()
    Window.focus("panel")
  }
}

view Page() {
  var listener = shortcuts.Listener()

  <div
    class="app"
    on.mount={pending_click.watch()}
    on.keydown={if @listener.press(event, commands) is some(id) { run(id) }}
  >
    <header class="masthead">
      <h1><Icon name={icons.battery_charging}/>"Phone Power Tree"</h1>
      <Toolbar/>
    </header>
    <main>
      <div class="bench">
        <Steady id="figures"><Unread/><Summary/><Problems/></Steady>
        <section class="sheet" aria-label="Power tree">
          <Steady id="tab-rows"><ActivityTabs/></Steady>
          <tabs.Panel id="activities"><Diagram/></tabs.Panel>
          <p class="hint">
            "Drag a part onto another supply to rewire it, or click it to edit. Each bar is what a component costs the battery, and × is that cost over its own load. "
            <a href="#schedule">"Edit the day"</a>
          </p>
        </section>
      </div>
      <Panel/>
      <div class="bench">
        <Charges/>
        <Schedule/>
      </div>
    </main>
    <dialog.ConfirmDialog/>
    <toasts.ToastList/>
    <tooltips.Tooltips/>
  </div>
}
