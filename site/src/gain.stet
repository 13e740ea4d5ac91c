import ./figures

// Minutes of battery life that are gained or lost.
pub view Gain(minutes: Int) {
  <span class="gain badge" class.success={minutes > 0} class.danger={minutes < 0}>
    {figures.gain(minutes)}
  </span>
}
