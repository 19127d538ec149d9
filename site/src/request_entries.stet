// Reads the tubes that a person asks for: one, a pasted list or a series.
import unicode
import ./family { max_tubes }
import ./requests { Request }
import ./rounding
import ./setting { SeriesSetting }
import ./units { Concentration, Scale, Unreadable, Volume, volume_text }

// A blank volume is for a tube that only feeds others.
pub fn read_request(name: Str, concentration: Str, own_use: Str, scale: Scale) -> Request {
  Request {
    name: unicode.trim(name),
    concentration: units.read_concentration(concentration, scale),
    own_use: if own_use.is_blank() { 0 } else { units.read_volume(own_use) },
  }
}

// Reads a name, a concentration and a volume from each line. Tabs separate them if the line came
// from a spreadsheet, and otherwise commas do.
pub fn read_list(text: Str, scale: Scale) -> List<Request> {
  var found = List<Request>()
  for index, line in text.lines() {
    if line.is_blank() { continue }
    found.push(read_line(line, scale) catch problem {
      fail Unreadable { reason: "Line {index + 1}: {problem.reason}" }
    })
  }

  if found.is_empty() { fail Unreadable { reason: "List at least one tube." } }
  found
}

fn read_line(line: Str, scale: Scale) -> Request {
  if not line.has('\t') and starts_with_split_number(line) {
    fail Unreadable {
      reason: "Use a point for decimals, or a space after the comma if that was a name.",
    }
  }

  cells = if line.has('\t') { line.split('\t').list() } else { line.split(',').list() }
  [name, concentration, own_use] = cells
    else fail Unreadable { reason: "Give a name, a concentration and a volume, and no more." }
  read_request(name, concentration, own_use, scale)
}

// As in "0,5 uM, 200", which would otherwise be a tube called "0" at ten times the strength.
fn starts_with_split_number(line: Str) -> Bool {
  (before, some(after)) = line.cut(',') else return false
  name = unicode.trim(before)
  not name.is_empty()
    and name.bytes.all(it => it.is_digit())
    and after.bytes.first()?.is_digit() == true
}

// A serial dilution of `count` tubes that begins with `first`. A concentration that doesn't come
// out even is rounded, and the next is still worked out from the first, so nothing drifts.
pub fn read_series(first: Request, factor: Str, count: Str) -> List<Request> {
  fold = read_factor(factor)
  size = count.trim().to_int() else 0
  if not 2 <= size < max_tubes {
    fail Unreadable { reason: "A series has from 2 to {max_tubes - 1} tubes." }
  }

  var series = List<Request>()
  for i in 0..size {
    exact = (F64(first.concentration) / fold.powi(i)).round().to_int_clamped(0, first.concentration)
    concentration = Concentration.of(
      if i == 0 { first.concentration } else { rounding.four_digits(exact) }
    ) else fail Unreadable { reason: "Tube {i + 1} would be too weak for this page to count." }
    series.push(Request {
      ..first,
      name: if first.name.is_empty() { "" } else { "{first.name} {i + 1}" },
      concentration,
    })
  }

  series
}

pub fn read_setting(transfer_text: Str, factor: Str) -> SeriesSetting {
  transfer = units.read_volume(transfer_text)
  if transfer == 0 {
    fail Unreadable { reason: "The Transfer has to be more than zero." }
  }

  if rounding.dial_up(transfer) != transfer {
    (typed, nearest) = (volume_text(transfer), volume_text(rounding.dial_nearest(transfer)))
    fail Unreadable { reason: "A pipette's dial can't show {typed}. Try a Transfer of {nearest}." }
  }

  make = Volume.of((F64(transfer) * read_factor(factor)).round().to_int_clamped())
    else fail Unreadable { reason: "That Transfer would make tubes of over 10 L." }
  SeriesSetting { transfer, make }
}

fn read_factor(text: Str) -> F64 {
  fold = text.trim().to_float() else 0.0
  if not 1.1 <= fold <= 1e6 {
    fail Unreadable { reason: "The factor has to be from 1.1 to a million." }
  }

  fold
}
