import widgets/dialog

pub view About(on.close) {
  <dialog.Dialog aria-labelledby="about-title" on.close={on.close()}>
    <div class="stack">
      <h2 id="about-title">"How the figures are worked out"</h2>
      <ol>
        <li>
          <b>"Loads. "</b>
          "A component that's awake draws its current at its supply's voltage. One that's off leaks its off current, unless its supply is asleep and so gives no voltage."
        </li>
        <li>
          <b>"Conversion. "</b>
          "A buck or a boost loses what its curve says at the current that it delivers. A linear regulator burns the voltage that it drops."
        </li>
        <li>
          <b>"Idle draw. "</b>
          "A regulator also takes its idle current from its own supply, on top of its curve. It sleeps, and takes nothing, only when everything below it is off."
        </li>
        <li>
          <b>"Charges. "</b>
          "Each regulator's losses are shared among the components below it, by the power that each takes through it. Markup is a component's cost over its own load."
        </li>
        <li>
          <b>"Battery life. "</b>
          "That's the battery's energy over the day's average power. The battery is taken to hold its voltage until it's empty."
        </li>
        <li>
          <b>"Plans. "</b>
          "A plan takes one step at a time, and always the one that gains most per move, so it can miss the best rewiring."
        </li>
      </ol>
      <p class="muted">
        "Figures are rounded as they're shown, so a sum may be out in its last digit."
      </p>
      <p class="muted">
        "The phone is saved in this browser, and isn't sent anywhere. A browser's crash can lose the last minute of edits, and of two tabs edited at the same moment, the later wins. A download is the safe copy."
      </p>
      <div class="row"><button class="primary end" on.click={on.close()}>"Got it"</button></div>
    </div>
  </dialog.Dialog>
}
