// How measurements are written. The rules keep whole numbers, and they're only rounded here.
import ./rules/patches { patch_area }
import ./rules/wiring { centiliter }

// A whole number of tenths or hundredths, written with its decimal point.
pub fn decimal(units: Int, places: Size) -> Text {
  (F64(units) / F64(Int(10).pow(places))).to_fixed(places)
}

fn rounded(amount: Int, unit: Int) -> Int { (amount + unit / 2).floor_div(unit) }

pub fn meters(centimeters: Int) -> Text { "{decimal(rounded(centimeters, 10), 1)} m" }

// Meters to the centimeter, with no unit. A round length has just one decimal, like the others.
pub fn exact_meters(centimeters: Int) -> Text {
  if centimeters % 10 == 0 { decimal(centimeters / 10, 1) } else { decimal(centimeters, 2) }
}

// A trickle is never written as nothing, since it may be the overflow that a warning is about.
pub fn liters(flow: Int) -> Text {
  if 0 < flow < centiliter / 2 { "<0.01" } else { decimal(rounded(flow, centiliter), 2) }
}

pub fn flow(amount: Int) -> Text { "{liters(amount)} L/s" }

// The area of strips that have this many patches.
pub fn area(patches: [Size]) -> Text {
  "{decimal(rounded(patches.sum() * patch_area, 1000), 1)} m²"
}

expect [meters(1234), meters(5), meters(-250)] == ["12.3 m", "0.1 m", "-2.5 m"]
expect [0, 1, 7200, 1_440_000].map(flow) == ["0.00 L/s", "<0.01 L/s", "0.01 L/s", "1.00 L/s"]
expect area([160, 160, 180]) == "1.3 m²"
