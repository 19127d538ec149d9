// Volumes and concentrations, and how people write them. Both are kept as whole numbers of a very
// small unit, so sums are exact and a value reads back just as it was typed.
import json { Json }
import unicode

// Volumes are counted in picoliters.
pub const nanoliter = 1_000
pub const microliter = 1_000_000
pub const milliliter = 1_000_000_000
pub const liter = 1_000_000_000_000

// A volume that a person may enter. What the page works out from these can be larger.
pub type Volume = Int where 0 <= it <= 10 * liter

// What this counts depends on the plan's scale. On the molar scale it runs from 1 fM to 10 M.
pub type Concentration = Int where 1 <= it <= 10_000_000_000_000_000

// A kind of concentration. The page can't convert between them, so a plan keeps to one.
pub table Scale | example: Str {
  molar         | "10 µM"
  mass          | "5 µg/mL"
  times         | "10×"
  percent       | "0.1%"
}

Scale is Json

// One of a unit is 10 to the power of `places` of what's counted.
data Unit { symbol: Text, places: Int where 0 <= it <= 15 }

const volume_units = [
  Unit { symbol: "L", places: 12 },
  Unit { symbol: "mL", places: 9 },
  Unit { symbol: "µL", places: 6 },
  Unit { symbol: "nL", places: 3 },
  Unit { symbol: "pL", places: 0 },
]

// The largest unit comes first.
fn Scale.units(self) -> List<Unit> {
  match self {
    :molar => ladder(["M", "mM", "µM", "nM", "pM", "fM"], 15)
    :mass => ladder(["mg/mL", "µg/mL", "ng/mL", "pg/mL", "fg/mL"], 12)
    :times => ladder(["×"], 9)
    :percent => ladder(["%"], 14)
  }
}

// Units that each are a thousandth of the one before.
fn ladder(symbols: [Str], top_places: Int) -> List<Unit> {
  List.filled_by(symbols.size, i => Unit { symbol: symbols[i], places: top_places - 3 * i })
}

// Why an entry can't be used, in a sentence for the person who typed it.
pub data Unreadable { reason: Text }

pub fn read_name(text: Str) -> Text {
  if unicode.trim(text).is_empty() { fail Unreadable { reason: "A name can't be blank." } }
  unicode.trim(text)
}

// A number with no unit is in microliters.
pub fn read_volume(text: Str) -> Volume {
  (number, symbol) = split_quantity(text, "250 µL")
  unit = find_unit(volume_units, if symbol.is_empty() { "µL" } else { symbol })
    else fail Unreadable { reason: "Give the volume in nL, µL, mL or L." }
  Volume.of(count(number, unit)) else fail Unreadable { reason: "A volume can be 10 L at most." }
}

// The unit is never guessed, since a wrong guess would be out by a factor of a thousand.
pub fn read_concentration(text: Str, scale: Scale) -> Concentration {
  (number, symbol) = split_quantity(text, scale.example)
  unit = find_unit(scale.units(), symbol)
    else fail Unreadable { reason: "Give the concentration in {list_symbols(scale)}." }
  amount = count(number, unit)
  if amount == 0 {
    fail Unreadable { reason: "The concentration has to be more than zero." }
  }

  Concentration.of(amount) else fail Unreadable { reason: "That concentration is too high." }
}

// Returns the scale that the text's unit belongs to.
pub fn read_scale(text: Str) -> Scale {
  (_, symbol) = split_quantity(text, "10 mM")
  Scale.all.first_where(scale => find_unit(scale.units(), symbol) is not none)
    else fail Unreadable { reason: "Give a unit, such as mM, mg/mL, × or %." }
}

fn list_symbols(scale: Scale) -> Text {
  var symbols = scale.units().map(unit => unit.symbol)
  last = symbols.pop() else panic("every scale has a unit")
  if symbols.is_empty() { last } else { "{symbols.join(", ")} or {last}" }
}

const number_bytes = ascii_set("0123456789.")

// Splits "2.5 mL" into "2.5" and "mL".
fn split_quantity(text: Str, example: Str) -> (Text, Text) {
  // "1,500" is one and a half in some countries, and fifteen hundred in others.
  if text.has(',') {
    fail Unreadable { reason: "Use a point for decimals, and no commas." }
  }

  trimmed = unicode.trim(text)
  end = trimmed.bytes.skip(0, number_bytes)
  number = trimmed[..end]
  if number is "" | "." or number.bytes.count(byte => byte == '.') > 1 {
    fail Unreadable { reason: "Write a number and a unit, such as {example}." }
  }

  (number, unicode.trim(trimmed[end..]))
}

fn find_unit(units: [Unit], typed: Str) -> Unit? {
  // A lone "m" is more likely half of "mM" than a whole "M".
  if typed == "m" { return none }
  units.first_where(unit => plain_spelling(unit.symbol) == plain_spelling(typed))
}

// Keyboards have no µ or ×, and Unicode has two characters that look like µ.
fn plain_spelling(symbol: Str) -> Text {
  symbol.replace("µ", "u").replace("μ", "u").replace("×", "x").lower_ascii()
}

// A number that's too long for an Int gives the largest one, which no quantity allows.
fn count(number: Str, unit: Unit) -> Int {
  (whole, after_point) = number.cut('.')
  fraction = (after_point else "").pad_end(unit.places, '0')
  if fraction.bytes[unit.places..].any(digit => digit != '0') {
    fail Unreadable { reason: "That has too many decimal places." }
  }

  "0{whole}{fraction[..unit.places]}".to_int() else Int.max_value()
}

// Writes a volume exactly, in the unit that a technician would use for it.
pub fn volume_text(volume: Int) -> Text {
  (symbol, places) = if volume >= liter {
    ("L", 12)
  } else if volume >= 2 * milliliter or (volume >= milliliter and volume % (10 * microliter) == 0) {
    ("mL", 9)
  } else if volume >= 100 * nanoliter or volume == 0 {
    ("µL", 6)
  } else if volume >= nanoliter {
    ("nL", 3)
  } else {
    ("pL", 0)
  }

  "{decimal_text(volume, places)} {symbol}"
}

// Writes a concentration exactly, in the largest unit of which it has at least one.
pub fn concentration_text(concentration: Concentration, scale: Scale) -> Text {
  units = scale.units()
  unit = units.first_where(it => concentration >= 10.pow(it.places)) else units[units.size - 1]
  gap = if scale is :times | :percent { "" } else { " " }
  "{decimal_text(concentration, unit.places)}{gap}{unit.symbol}"
}

// Writes `amount` with its point moved `places` to the left, and no zeros at the end.
pub fn decimal_text(amount: Int, places: Int) -> Text {
  one = 10.pow(places)
  if amount % one == 0 { return "{amount / one}" }

  var text = "{amount / one}.{(amount % one).zero_pad(places)}"
  while text.ends_with("0") { text.truncate(text.size - 1) }
  text
}
