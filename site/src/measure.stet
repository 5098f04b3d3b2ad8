// Fields for measurements.
import widgets/toasts
import ./words

// How a whole number that's stored is shown: `per_step` of it make one step of the last decimal
// place. So centimeters are shown as meters, to the nearest 10.
pub table Unit | symbol: Str | places: Size | per_step: Int {
  meters       | "m"         | 1            | 10
  exact_meters | "m"         | 2            | 1
  centimeters  | "cm"        | 0            | 1
  millimeters  | "mm"        | 0            | 1
  fall         | "mm/m"      | 0            | 1
  degrees      | "°"         | 0            | 1
  rainfall     | "mm/h"      | 0            | 1
  flow         | "L/s"       | 2            | 1
}

fn Unit.write(self, amount: Int) -> Text {
  if self == :exact_meters { return words.exact_meters(amount) }
  words.decimal(amount / @per_step, @places)
}

// A comma is taken as a decimal mark, since no measurement here is in the thousands.
fn Unit.read(self, typed: Str, low: Int, high: Int) -> Int? {
  number = try typed.trim().replace(",", ".").to_float()
  steps = try (number * F64(Int(10).pow(@places))).round().to_int(-1_000_000, 1_000_000)
  if low <= steps * @per_step <= high { steps * @per_step } else { none }
}

// It only reports an amount from `low` to `high`. Anything else is put back, with the reason.
pub view Measure(label: Str, amount: Int, unit: Unit, low: Int, high: Int, on.change: Int) {
  fn enter(typed: Str) {
    if unit.read(typed, low, high) is some(entered) { return on.change(entered) }
    range = "{unit.write(low)} to {unit.write(high)} {unit.symbol}"
    toasts.show("{label} has to be a number from {range}.", kind: :warning)
  }

  <label>
    {label}
    <span class="input">
      <input
        aria-label={label}
        inputmode={if low < 0 { "text" } else { "decimal" }}
        autocomplete="off"
        value={unit.write(amount)}
        on.change={enter(value)}
      />
      <span class="muted">{unit.symbol}</span>
    </span>
  </label>
}

expect Unit.meters.read(" 2,46 ", 0, 500) == 250
expect Unit.flow.read("1.15", 10, 2000) == 115
expect ["", "tall", "5.1", "-0.1", "1e99"].all(typed => Unit.meters.read(typed, 0, 500) is none)
