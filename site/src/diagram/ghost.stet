import page
import extra/sortable/dragging { Point }
import ../gain { Gain }
import ../outcome { Consequences }
import ../rewiring
import ../sentences
import ../workbench

var card_left = 0.0

// The card keeps to the components' column, where it hides none of the supplies.
pub fn place_card(pointer: Point) {
  @card_left = max(pointer.x + 40.0, page.rect(".node.component")?.x else 0.0)
}

// The part's name follows the pointer, and a card beside it says what a drop would do.
pub view Ghost(pointer: Point) {
  part = rewiring.tried else return
  phone = workbench.phone

  <div class="chip-in-hand" style.left="{pointer.x}px" style.top="{pointer.y}px">
    {phone.part_name(part)}
  </div>
  <div class="ghost-card" role="status" style.--x="{@card_left}px" style.--y="{pointer.y}px">
    if rewiring.target is some(to) and rewiring.verdict is some(verdict) {
      <header>
        <b>"{phone.part_name(part)} → {phone.name_of(to)}"</b>
        if verdict is :allowed(outcome) { <Gain change={outcome.gain}/> }
      </header>
      match verdict {
        :allowed(allowed) => <Consequences outcome={allowed}/>
        :refused(obstacle) => <p>{sentences.refusal(phone, part, to, obstacle)}</p>
      }
    } else if phone.is_pinned(part) {
      <p>{sentences.pinned(phone, part)}</p>
    } else {
      <p>{sentences.where_to_drop(phone, part)}</p>
    }
  </div>
}
