// Choosing a part's supply from a list, which does what dragging does.
import widgets/menus
import ../figures
import ../gain { Gain }
import ../outcome { Consequences }
import ../rewiring
import ../rules/gains { no_change }
import ../rules/moves { Verdict }
import ../rules/parts { Part, Supply }
import ../sentences
import ../workbench

pub view SupplyPicker(part: Part) {
  <menus.Select id="supply" aria-label="Supply" popup_class="supplies">
    view label() { {describe(workbench.phone.supply_of(part))} }
    <Choices part={part}/>
  </menus.Select>
}

pub view PinSwitch(part: Part) {
  <label>
    <input
      type="checkbox"
      checked={workbench.phone.is_pinned(part)}
      on.change={workbench.set_pinned(part, checked)}
    />
    "Pinned to its supply"
  </label>
}

fn describe(supply: Supply) -> Text {
  "{workbench.phone.name_of(supply)} · {figures.voltage(workbench.phone.voltage_of(supply))}"
}

// The supplies that would do come first, with the best at the top.
fn ranking(verdict: Verdict) -> (Int, (Int, Int)) {
  match verdict {
    :allowed(outcome) => (0, outcome.gain.ranking())
    :refused(:already_there) => (0, no_change.ranking())
    :refused(:overload(_)) => (1, no_change.ranking())
    :refused(_) => (2, no_change.ranking())
  }
}

view Choices(part: Part) {
  live verdicts = rewiring.verdicts_for(part)

  // An option keeps its supply, even if Undo or another tab reorders the regulators.
  for supply in workbench.phone.supplies().sorted_by(it => ranking(@verdicts[it.rank()]))
      key workbench.phone.node_of(supply) {
    verdict = @verdicts[supply.rank()]
    <menus.Option
      selected={verdict == :refused(:already_there)}
      on.click={rewiring.move(part, supply)}
    >
      <span class="choice" class.barred={ranking(verdict).0 > 0}>
        <b>{describe(supply)}</b>
        match verdict {
          :allowed(outcome) => {
            <Gain change={outcome.gain}/>
            if not outcome.sleep_changes.is_empty() { <Consequences outcome={outcome}/> }
          }
          :refused(obstacle) => <small>{sentences.short_refusal(obstacle)}</small>
        }
      </span>
    </menus.Option>
  }
}
