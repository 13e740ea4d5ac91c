// The figures above the diagram: the battery's life, its balance, and the day's activities.
import widgets/tabs
import ./bar { SpendingBar, percent_of }
import ./figures
import ./gain { Gain }
import ./on_show
import ./rules/parts { Id }
import ./saving
import ./workbench

pub view Summary() {
  <div class="summary">
    <Life/>
    <Balance/>
  </div>
}

view Life() {
  <section class="life" aria-label="Battery life">
    <h2>"Battery life on a typical day"</h2>
    <p>
      <strong id="life">{figures.life(workbench.day.life())}</strong>
      if workbench.day.life() is some(life) and saving.project.baseline != life {
        <span class="baseline">
          if saving.project.baseline is some(baseline) {
            <span id="since-baseline">
              <Gain change={:minutes(life - baseline)}/>" on {figures.duration(baseline)}"
            </span>
          }
          <button class="link" on.click={workbench.set_baseline()}>"Compare from here"</button>
        </span>
      }
    </p>
  </section>
}

view Balance() {
  live spending = on_show.ledger.battery()

  <section class="balance" aria-label="Power balance">
    <dl id="balance">
      <Term
        class="whole"
        label="From the battery {on_show.during}"
        power={on_show.ledger.battery_power()}
      />
      <Term class="used" label="Loads" power={@spending.used}/>
      <Term class="conversion" label="Conversion loss" power={@spending.conversion}/>
      <Term class="idle" label="Idle draw" power={@spending.idle}/>
    </dl>
    <SpendingBar spending={@spending} scale={@spending.total()}/>
  </section>
}

view Term(label: Str, power: F64, ...div) {
  <div ...><dt>{label}</dt><dd>{figures.power(power)}</dd></div>
}

pub view ActivityTabs() {
  live choices = workbench.phone.activities.map(it => some(it.id)) + [none]
  live shown: Id? = if on_show.period == :whole_day { none } else { on_show.activity_id }

  <tabs.Tabs
    id="activities"
    class="activities"
    aria-label="Activity to show"
    items={@choices}
    selected={@shown}
    on.select={on_show.show_activity(value)}
  >
    view label(id) { <ActivityLabel id={id}/> }
  </tabs.Tabs>
}

view ActivityLabel(id: Id?) {
  day = workbench.day

  <span class="activity">
    if day.phone.activities.find_where(it => it.id == id) is some(index) {
      activity = day.phone.activities[index]
      share = percent_of(F64(day.energy_in(index)), F64(day.energy()))
      <b>{activity.name}</b>
      <small>"{figures.duration(activity.minutes)}"</small>
      <small>"{figures.percent(share / 100.0)} of energy"</small>
    } else {
      <b>"Whole day"</b>
      <small>"24 h"</small>
      <small>"on average"</small>
    }
  </span>
}
