import ./rules/moves { Outcome }
import ./sentences

// The regulators that a move lets sleep, and those that it wakes.
pub view Consequences(outcome: Outcome) {
  notes = sentences.sleep_notes(outcome)

  <span class="consequences">
    for index, note in notes key index { <span>"{note} "</span> }
    if notes.is_empty() { <span>"No regulator's sleep changes."</span> }
  </span>
}
