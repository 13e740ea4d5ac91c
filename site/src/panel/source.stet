// The sections that the battery's panel and a regulator's have in common.
import icons { Icon }
import ../assembling
import ../bar { percent_of }
import ../figures
import ../rules/limits { peak_of, rated_power }
import ../rules/parts { Supply }
import ../workbench

// How close a supply comes to its current limit, in its busiest activity.
pub view Headroom(supply: Supply) {
  phone = workbench.phone
  peak = peak_of(workbench.day, supply)
  rated = rated_power(phone, supply)

  <div class="headroom" class.over={peak.power > rated}>
    <span class="gauge">
      <span style.width="{min(percent_of(F64(peak.power), F64(rated)), 100.0)}%"></span>
    </span>
    <p class="hint" id="headroom">
      if peak.power == 0 {
        "Nothing draws from it in any activity."
      } else {
        "It peaks at {figures.current(peak.current(phone))} in {phone.activities[peak.activity].name}, "
        "which is {figures.percent(F64(peak.power) / F64(rated))} of its limit."
      }
    </p>
  </div>
}

pub view AddHere(supply: Supply) {
  <section>
    <h3>"Wire something new to it"</h3>
    <div class="field-row">
      <button aria-label="Add a component here" on.click={assembling.add_component(supply)}>
        <Icon name={icons.plus}/>"Component"
      </button>
      <button aria-label="Add a regulator here" on.click={assembling.add_regulator(supply)}>
        <Icon name={icons.plus}/>"Regulator"
      </button>
    </div>
  </section>
}

pub view Fact(label: Str, figure: Str) {
  <div class="fact"><dt>{label}</dt><dd>{figure}</dd></div>
}
