// Asking for a plan of several moves, and what it comes to.
import icons { Icon }
import ../figures
import ../gain { Gain }
import ../outcome { Consequences }
import ../planning
import ../rules/plans { Plan, longest_plan }
import ../rules/steps { Move, Step }

pub view Planner() {
  <section id="plan" tabindex="-1">
    <h3>"Plan several moves"</h3>
    <div class="request">
      <label for="most-moves">"Most moves"</label>
      <select
        id="most-moves"
        value={planning.most_moves}
        on.change={planning.set_most_moves(value)}
      >
        for count in 1..=longest_plan { <option value="{count}">"{count}"</option> }
      </select>
      <button on.click={planning.make_plan()}>"Plan"</button>
    </div>
    <div class="answer" role="status">
      if planning.plan is some(plan) {
        if plan.steps.is_empty() {
          <p class="hint">"Nothing was found that gains a minute within the pins and limits."</p>
        } else {
          <ol>
            for at, step in plan.steps key step.moves[0].id {
              <PlannedStep step={step} number={at + 1}/>
            }
          </ol>
          <Total plan={plan}/>
        }
      }
    </div>
  </section>
}

view PlannedStep(step: Step, number: Int) {
  <li>
    <div class="line"><b>"Step {number}"</b><Gain change={step.outcome.gain}/></div>
    for move in step.moves key move.id { <PlannedMove move={move}/> }
    <Consequences outcome={step.outcome}/>
  </li>
}

view PlannedMove(move: Move) {
  phone = move.before.phone
  name = phone.part_name(move.part)

  <div class="line">
    <span class="move">
      <b>{name}</b>" from {phone.name_of(phone.supply_of(move.part))} to {phone.name_of(move.to)}"
    </span>
    <button class="small" aria-label="Pin {name}" on.click={planning.pin(move.id)}>
      <Icon name={icons.pin}/>"Pin"
    </button>
  </div>
}

view Total(plan: Plan) {
  spare = plan.spare_regulators().map(name => Text(name))

  <div class="line" id="plan-total">
    if plan.after.life() is some(life) {
      <b>"In all, for a life of {figures.duration(life)}"</b>
    } else {
      <b>"In all"</b>
    }
    <Gain change={plan.gain}/>
  </div>
  <p id="spare">
    if spare.is_empty() {
      "Every regulator would have a component."
    } else {
      "{figures.listed(spare)} would have no component, and could come off the board."
    }
  </p>
  <button class="primary" on.click={planning.apply()}>"Apply plan"</button>
}
