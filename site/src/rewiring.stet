// Trying a part on other supplies, and moving it to one.
import widgets/toasts
import ./figures
import ./rules/moves { Verdict, try_move }
import ./rules/parts { Part, Supply }
import ./rules/phone { Node }
import ./sentences
import ./workbench

// A part that's being dragged, and the supply that it's over. These aren't positions, since Undo or
// another tab can change the phone in the middle of a drag.
var held: Node? = none
var aim: Node? = none

pub live tried: Part? = if @held is some(node) { workbench.phone.part_at(node) } else { none }
pub live target: Supply? = if @aim is some(node) { workbench.phone.supply_at(node) } else { none }

// How the tried part would do on each supply, by the supply's rank.
pub live verdicts: List<Verdict> = if @tried is some(part) { verdicts_for(part) } else { [] }
pub live verdict: Verdict? = if @target is some(to) { @verdicts.get(to.rank()) } else { none }

pub fn verdicts_for(part: Part) -> List<Verdict> {
  workbench.phone.supplies().map(to => try_move(workbench.day, part, to))
}

pub fn hold(node: Node) { (@held, @aim) = (node, none) }

pub fn aim_at(supply: Supply?) { @aim = supply.map(it => workbench.phone.node_of(it)) }

pub fn let_go() { (@held, @aim) = (none, none) }

pub fn drop() {
  (part, to) = (@tried, @target)
  let_go()
  move(part else return, to else return)
}

// Makes the move if it's allowed, and says what came of it.
pub fn move(part: Part, to: Supply) {
  claim before workbench.set_phone(next) {
    last try_move(part: part, to: to) returned :allowed(outcome) and next == outcome.after.phone
  }

  phone = copy workbench.phone
  match try_move(workbench.day, part, to) {
    :refused(:already_there) => {}
    :refused(obstacle) => {
      reason = sentences.refusal(phone, part, to, obstacle)
      toasts.show("Not moved. {reason}", kind: :warning, duration: 8s)
    }
    :allowed(outcome) => {
      workbench.set_phone(outcome.after.phone)
      done = "{phone.part_name(part)} is now on {phone.name_of(to)}: {figures.gain(outcome.gain)}."
      notes = sentences.sleep_notes(outcome)
      kind = if outcome.gain.is_a_gain() { toasts.Kind.success } else { :info }
      toasts.show(([done].list() + notes).join(" "), kind: kind, duration: 10s)
    }
  }
}
