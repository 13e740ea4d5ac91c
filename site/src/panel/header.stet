import icons { Icon }
import ../assembling
import ../diagram/boxes { button_id }
import ../inputs { NameInput }
import ../rules/edits
import ../rules/parts { Name, Part }
import ../selection
import ../workbench

fn rename(part: Part, name: Name) {
  workbench.change(design => match part {
    :component(index) => design.components[index].name = name
    :regulator(index) => design.regulators[index].name = name
  })
}

// The top of a part's panel, where it's renamed or removed.
pub view PartHeader(part: Part) {
  can_remove = edits.can_remove(workbench.phone, part)

  <Header>
    <NameInput
      id="part-name"
      aria-label="Name"
      name={workbench.phone.part_name(part)}
      on.rename={rename(part, value)}
    />
    <button
      class="ghost icon"
      aria-label="Remove"
      aria-disabled={not can_remove}
      data-tip={if can_remove { "Remove" } else { "Move or remove what it feeds first" }}
      on.click={assembling.remove(part)}
    >
      <Icon name={icons.trash_2}/>
    </button>
  </Header>
}

fn close_panel() {
  if selection.selected is some(node) { Window.focus(button_id(node)) }
  selection.select(none)
}

pub view Header(children: view()) {
  <header>
    children()
    <button
      class="ghost icon"
      aria-label="Close"
      data-tip="Back to the suggestions"
      on.click={close_panel()}
    >
      <Icon name={icons.x}/>
    </button>
  </header>
}
