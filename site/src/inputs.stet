// Fields that change the phone when they're left, and turn down what it couldn't hold.
import unicode
import widgets/toasts
import ./figures
import ./pending_click
import ./rules/curve { full_efficiency, lowest_efficiency }
import ./rules/parts { Name, largest_capacity, longest_name }
import ./rules/units { Millivolts, highest_current, highest_voltage, lowest_voltage, minutes_a_day }

// What a field holds. A value is a whole number of 10^-places of the unit.
pub table Quantity | unit: Str | places: Int | low: Int          | high: Int {
  voltage          | "V"       | 3           | lowest_voltage    | highest_voltage
  current          | "mA"      | 3           | 1                 | highest_current
  background       | "µA"      | 0           | 0                 | highest_current
  capacity         | "mAh"     | 0           | 1                 | largest_capacity
  efficiency       | "%"       | 2           | lowest_efficiency | full_efficiency
  minutes          | "min"     | 0           | 0                 | minutes_a_day
}

pub fn turn_down(reason: Str) {
  toasts.show("Not changed. {reason}", kind: :warning, duration: 8s)
}

fn advice(quantity: Quantity) -> Text {
  (low, high) = (
    figures.decimal(quantity.low, quantity.places),
    figures.decimal(quantity.high, quantity.places),
  )
  if quantity.places == 0 { return "a whole number from {low} to {high} {quantity.unit}" }
  "a number from {low} to {high} {quantity.unit}, with at most {quantity.places} digits after a point"
}

// If a press takes the focus from this field, it keeps its text until that press is over.
view TextInput(text: Str, on.enter: Text, ...input) {
  var waiting: Text? = none

  action enter(typed: Text) {
    restart if running

    @waiting = typed
    await until not pending_click.is_awaited
    @waiting = none
    on.enter(typed)
  }

  <input autocomplete="off" value={@waiting else text} on.change={enter(value)} .../>
}

// None if the text is turned down.
fn read_amount(text: Str, name: Str, quantity: Quantity) -> Int? {
  number = figures.read_decimal(text, quantity.places)
  if number is some(entered) and quantity.low <= entered <= quantity.high { return entered }
  turn_down("{name} has to be {advice(quantity)}.")
  none
}

// `name` is the field's label for screen readers and messages.
view AmountInput(name: Str, quantity: Quantity, amount: Int?, on.enter: Text) {
  <span class="input number-input">
    <TextInput
      aria-label={name}
      inputmode="decimal"
      placeholder={if amount is none { "No limit" } else { none }}
      text={amount.map(it => figures.decimal(it, quantity.places)) else ""}
      on.enter={on.enter(value)}
    />
    <span>{quantity.unit}</span>
  </span>
}

pub view NumberInput(name: Str, quantity: Quantity, amount: Int, on.change: Int) {
  fn enter(text: Str) { on.change(read_amount(text, name, quantity) else return) }

  <AmountInput name={name} quantity={quantity} amount={amount} on.enter={enter(value)}/>
}

// A blank is none if it's allowed, and is otherwise turned down like any text that's no voltage.
pub view VoltageField(name: Str, voltage: Millivolts?, can_be_blank: Bool, on.change: Millivolts?) {
  fn enter(text: Str) {
    if can_be_blank and text.is_blank() { return on.change(none) }
    on.change(Millivolts(read_amount(text, name, :voltage) else return))
  }

  <label>
    {name}
    <AmountInput name={name} quantity={:voltage} amount={voltage} on.enter={enter(value)}/>
  </label>
}

pub view NumberField(name: Str, quantity: Quantity, amount: Int, on.change: Int) {
  <label>
    {name}
    <NumberInput name={name} quantity={quantity} amount={amount} on.change={on.change(value)}/>
  </label>
}

pub view NameInput(name: Str, on.rename: Name, ...input) {
  fn enter(text: Str) {
    trimmed = unicode.trim(text)
    if Name.of(trimmed) is some(entered) {
      on.rename(entered)
    } else {
      turn_down(
        if trimmed.is_empty() { "A name can't be blank." } else { "That name is too long." }
      )
    }
  }

  <TextInput class="name-input" text={name} on.enter={enter(value)} .../>
}
