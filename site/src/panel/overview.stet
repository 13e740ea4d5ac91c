// What the panel shows while nothing is selected: the dearest component, a plan, and the best
// moves.
import ../figures
import ../gain { Gain }
import ../on_show
import ../outcome { Consequences }
import ../rewiring
import ../rules/suggestions { Suggestion, suggest }
import ../workbench
import ./plan { Planner }
import ./receipt { Receipt }

const most_shown = 6

pub view Overview() {
  <Finding/>
  <Planner/>
  <Suggestions/>
}

view Finding() {
  <section id="finding">
    <h3>"Highest markup {on_show.during}"</h3>
    if on_show.ledger.most_marked_up() is some(index) {
      spending = on_show.ledger.charge(index)
      <h2>
        "{workbench.phone.components[index].name} uses {figures.power(spending.used)}, "
        "and costs the battery {figures.power(spending.total())}."
      </h2>
      <Receipt index={index}/>
    } else if on_show.ledger.battery().lost() > 0.0 {
      <p class="hint">"No component that's awake is paying for a regulator."</p>
    } else {
      <p class="hint">"Nothing is lost, since no component is paying for a regulator."</p>
    }
  </section>
}

view Suggestions() {
  live found = suggest(workbench.day)

  <section id="suggestions" tabindex="-1">
    <h3>"Suggested moves"</h3>
    <ul>
      // A button keeps its move, since the click that presses it may also save a figure.
      for suggestion in @found.first_items(most_shown)
          key (workbench.phone.id_of(suggestion.part), workbench.phone.node_of(suggestion.to)) {
        <SuggestedMove
          suggestion={suggestion}
          name={workbench.phone.part_name(suggestion.part)}
          supply={workbench.phone.name_of(suggestion.to)}
        />
      }
    </ul>
    if @found.size > most_shown {
      <p class="hint">"These are the best {most_shown} of {@found.size}."</p>
    }
    if @found.is_empty() {
      <p class="hint">
        "No single move gains a minute within the pins and the voltage and current limits."
      </p>
    } else if @found.size > 1 {
      <p class="hint">
        "Each gain is for that move alone, and is worked out again after every change."
      </p>
    }
  </section>
}

view SuggestedMove(suggestion: Suggestion, name: Str, supply: Str) {
  <li>
    <b>"{name} → {supply}"</b>
    <Gain change={suggestion.outcome.gain}/>
    <Consequences outcome={suggestion.outcome}/>
    <button
      class="small"
      aria-label="Move {name} to {supply}"
      on.click={rewiring.move(suggestion.part, suggestion.to)}
    >
      "Move"
    </button>
  </li>
}
