// The tariffs and dates that the tests share.
import time { Date }

pub const lifeline: Str = embed "../examples/lifeline.tariff"
pub const plus: Str = embed "../examples/plus.tariff"
pub const gentle: Str = embed "../examples/gentle.tariff"

// A tariff with these clauses, which start at line 3, and then a last block named "All".
pub fn small_tariff(clauses: Str = "", name: Str = "T", price: Int = 1, unit: Str = "1") -> Text {
  "tariff \"{name}\"\nunit {unit} kWh\n{clauses}\nblock \"All\" {price} per kWh"
}

pub fn march(day: time.Day) -> Date { Date { year: 2025, month: 3, day } }

pub fn date_of(text: Str) -> Date { Date.read(text) else panic("{text} isn't a date") }
