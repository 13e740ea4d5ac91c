import icons { Icon }
import ../gain { Gain }
import ../rewiring
import ../rules/parts { Supply }
import ../sentences
import ../workbench

// The tag on a supply that says what the tried part would gain there.
pub view Offer(supply: Supply) {
  verdict = rewiring.verdicts.get(supply.rank()) else return

  if supply is :regulator(index) and rewiring.tried == :regulator(index) { return }

  if would_sleep(supply) {
    <span class="offer sleeper"><Icon name={icons.moon}/>"Can sleep"</span>
  } else {
    is_barred = verdict is :refused(obstacle) and obstacle != :already_there
    is_long = verdict is :allowed(found) and found.gain is :from_endless(_)
    <span
      class="offer"
      class.aimed={rewiring.target == supply}
      class.barred={is_barred}
      class.long={is_long}
    >
      match verdict {
        :allowed(outcome) => <Gain change={outcome.gain}/>
        :refused(reason) => "{sentences.short_refusal(reason)}"
      }
    </span>
  }
}

fn would_sleep(supply: Supply) -> Bool {
  some(:allowed(outcome)) = rewiring.verdict else return false
  node = workbench.phone.node_of(supply)
  outcome.sleep_changes.any(
    change => node == :part(change.id) and not change.can_sleep_in.is_empty()
  )
}
