import ./figures
import ./rules/gains { LifeChange }

// The battery life that's gained or lost.
pub view Gain(change: LifeChange) {
  <span class="gain badge" class.success={change.is_a_gain()} class.danger={change.is_a_loss()}>
    {figures.gain(change)}
  </span>
}
