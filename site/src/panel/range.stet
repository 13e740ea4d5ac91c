import ../inputs { VoltageField, turn_down }
import ../rules/parts { Part }
import ../rules/ranges { End, ends_of, with_end }
import ../rules/units { Millivolts }
import ../sentences
import ../workbench

// The two ends of the voltages that a part takes.
pub view RangeFields(part: Part) {
  (low, high) = ends_of(workbench.phone, part)

  <div class="field-row">
    <EndField part={part} end={:low} voltage={low}/>
    <EndField part={part} end={:high} voltage={high}/>
  </div>
}

view EndField(part: Part, end: End, voltage: Millivolts?) {
  fn change(typed: Millivolts?) {
    next = with_end(workbench.phone, part, end, typed) catch crossed {
      return turn_down(sentences.crossing(part, crossed))
    }

    workbench.set_phone(next)
  }

  <VoltageField
    name={sentences.end_name(part, end)}
    voltage={voltage}
    can_be_blank={part is :regulator(_)}
    on.change={change(value)}
  />
}
