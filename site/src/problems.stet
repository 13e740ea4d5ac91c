// The limits that the phone breaks as it stands.
import ./rules/limits { Problem }
import ./rules/phone { Node, Phone }
import ./selection
import ./sentences
import ./workbench

live problems = limits.problems_in(workbench.day)

pub fn has_problem(node: Node) -> Bool { @problems.any(it => node_of(workbench.phone, it) == node) }

fn node_of(phone: Phone, problem: Problem) -> Node {
  match problem {
    :wrong_voltage(part) => :part(phone.id_of(part))
    :overload(peak) => phone.node_of(peak.supply)
  }
}

pub view Problems() {
  if @problems.is_empty() { return }

  <div class="problems" id="problems" role="alert">
    <b>"This phone wouldn't work as it's wired, so its figures are only a guide."</b>
    // A button keeps its problem, since the click that presses it may also save a figure.
    for problem in @problems key (node_of(workbench.phone, problem), problem is :overload(_)) {
      <button class="link" on.click={selection.select(node_of(workbench.phone, problem))}>
        {sentences.problem(workbench.phone, problem)}
      </button>
    }
  </div>
}
