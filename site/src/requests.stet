// Adds the tubes that experiments ask for.
import unicode
import ./edits
import ./family { Family, Refusal, Tube, max_tubes, stock }
import ./harm { is_harmless, respects_stock }
import ./plan { Plan }
import ./setting { SeriesSetting, is_in_series }
import ./remedies
import ./rounding
import ./units { Concentration, Scale, Unreadable, Volume, volume_text }
import ./worksheet { Step }

// A tube that has no place in the outline yet. If its name is empty, it's given one.
pub data Request { name: Text, concentration: Concentration, own_use: Volume }

// A blank volume is for a tube that only feeds others.
pub fn read_request(name: Str, concentration: Str, own_use: Str, scale: Scale) -> Request {
  Request {
    name: unicode.trim(name),
    concentration: units.read_concentration(concentration, scale),
    own_use: if own_use.is_blank() { 0 } else { units.read_volume(own_use) },
  }
}

// The new tube's id is `family.unused_id()`.
pub fn add_under(family: Family, parent: Size, request: Request) -> Family {
  edits.add(family, parent, Tube {
    id: family.unused_id(),
    name: if request.name.is_empty() { family.unused_name("Tube") } else { request.name },
    concentration: request.concentration,
    own_use: request.own_use,
  })
}

// Each tube that's in a series is still there with the volumes that it had, whatever those were.
spec fn leaves_series_alone(before: [Step], after: [Step]) -> Bool {
  every i in 1..before.size {
    was = before[i]
    was.tube.setting is none or was.tube.at_least == 0 or any now in after {
      now.tube.id == was.tube.id
        and now.recipe.make == was.recipe.make
        and now.recipe.mix == was.recipe.mix
    }
  }
}

// Makes the tube from the stock, unless it would be flagged there and another tube is better.
pub fn add_anywhere(plan: Plan, request: Request) -> Family {
  claim if succeeds {
    respects_stock(
      worksheet.steps_for(Plan { ..plan, family: add_under(plan.family, stock, request) }),
      worksheet.steps_for(Plan { ..plan, family: result }),
      plan.stock_on_hand,
    )
  }

  claim if succeeds {
    is_harmless(
      worksheet.steps_for(Plan { ..plan, family: add_under(plan.family, stock, request) }),
      worksheet.steps_for(Plan { ..plan, family: result }),
    )
  }

  claim if succeeds {
    leaves_series_alone(
      worksheet.steps_for(Plan { ..plan, family: add_under(plan.family, stock, request) }),
      worksheet.steps_for(Plan { ..plan, family: result }),
    )
  }

  added = Plan { ..plan, family: add_under(plan.family, stock, request) }
  steps = worksheet.steps_for(added)
  last = steps.size - 1
  if steps[last].flags.is_empty() { return added.family }

  // Nobody chose this move, so it mustn't change a series' volumes.
  moves =
    remedies.better_parents(added, steps, last).filter(it => keeps_series(plan, it.family, steps))
  moves.min_by(it => it.outcome.rank())?.family else added.family
}

fn keeps_series(plan: Plan, family: Family, before: [Step]) -> Bool {
  claim result == leaves_series_alone(before, worksheet.steps_for(Plan { ..plan, family }))

  if not before.any(it => is_in_series(it.tube)) { return true }

  after = worksheet.steps_for(Plan { ..plan, family })
  for was in before[1..] {
    if not is_in_series(was.tube) { continue }
    now = after[family.position_of(was.tube.id) else return false].recipe
    if now.make != was.recipe.make or now.mix != was.recipe.mix { return false }
  }

  true
}

// Reads a name, a concentration and a volume from each line. Tabs separate them if the line came
// from a spreadsheet, and otherwise commas do.
pub fn read_list(text: Str, scale: Scale) -> List<Request> {
  var found = List<Request>()
  for index, line in text.lines() {
    if line.is_blank() { continue }
    found.push(read_line(line, scale) catch problem {
      fail Unreadable { reason: "Line {index + 1}: {problem.reason}" }
    })
  }

  if found.is_empty() { fail Unreadable { reason: "List at least one tube." } }
  found
}

fn read_line(line: Str, scale: Scale) -> Request {
  if not line.has('\t') and starts_with_split_number(line) {
    fail Unreadable {
      reason: "Use a point for decimals, or a space after the comma if that was a name.",
    }
  }

  cells = if line.has('\t') { line.split('\t').list() } else { line.split(',').list() }
  [name, concentration, own_use] = cells
    else fail Unreadable { reason: "Give a name, a concentration and a volume, and no more." }
  read_request(name, concentration, own_use, scale)
}

// As in "0,5 uM, 200", which would otherwise be a tube called "0" at ten times the strength.
fn starts_with_split_number(line: Str) -> Bool {
  (before, some(after)) = line.cut(',') else return false
  name = unicode.trim(before)
  not name.is_empty()
    and name.bytes.all(it => it.is_digit())
    and after.bytes.first()?.is_digit() == true
}

// The strongest go in first, so that the others can be made from them.
pub fn add_list(plan: Plan, list: [Request]) -> Family {
  if plan.family.tubes.size + list.size > max_tubes { fail Refusal.too_many_tubes }

  var grown = copy plan
  for request in list.sorted_by(it => -it.concentration) {
    grown.family = add_anywhere(grown, request)
  }

  grown.family
}

fn read_factor(text: Str) -> F64 {
  fold = text.trim().to_float() else 0.0
  if not 1.1 <= fold <= 1e6 {
    fail Unreadable { reason: "The factor has to be from 1.1 to a million." }
  }

  fold
}

// A serial dilution of `count` tubes that begins with `first`. A concentration that doesn't come
// out even is rounded, and the next is still worked out from the first, so nothing drifts.
pub fn read_series(first: Request, factor: Str, count: Str) -> List<Request> {
  fold = read_factor(factor)
  size = count.trim().to_int() else 0
  if not 2 <= size < max_tubes {
    fail Unreadable { reason: "A series has from 2 to {max_tubes - 1} tubes." }
  }

  var series = List<Request>()
  for i in 0..size {
    exact = (F64(first.concentration) / fold.powi(i)).round().to_int_clamped(0, first.concentration)
    concentration = Concentration.of(
      if i == 0 { first.concentration } else { rounding.four_digits(exact) }
    ) else fail Unreadable { reason: "Tube {i + 1} would be too weak for this page to count." }
    series.push(Request {
      ..first,
      name: if first.name.is_empty() { "" } else { "{first.name} {i + 1}" },
      concentration,
    })
  }

  series
}

// Each tube is made from the one before.
pub fn add_series(family: Family, parent: Size, series: [Request]) -> Family {
  var grown = copy family, last = parent
  for request in series {
    id = grown.unused_id()
    grown = add_under(grown, last, request)
    last = grown.position_of(id) else panic("it has just been added")
  }

  grown
}

pub fn read_setting(transfer_text: Str, factor: Str) -> SeriesSetting {
  transfer = units.read_volume(transfer_text)
  if transfer == 0 {
    fail Unreadable { reason: "The Transfer has to be more than zero." }
  }

  if rounding.dial_up(transfer) != transfer {
    (typed, nearest) = (volume_text(transfer), volume_text(rounding.dial_nearest(transfer)))
    fail Unreadable { reason: "A pipette's dial can't show {typed}. Try a Transfer of {nearest}." }
  }

  make = Volume.of((F64(transfer) * read_factor(factor)).round().to_int_clamped())
    else fail Unreadable { reason: "That Transfer would make tubes of over 10 L." }
  SeriesSetting { transfer, make }
}

// Each of the `count` tubes from `first` on makes the same volume. Each after the first takes just
// the transfer, and they all have the same diluent.
spec fn has_one_setting(steps: [Step], first: Int, count: Int, setting: SeriesSetting) -> Bool {
  first >= 0
    and first + count <= steps.size
    and (every i in first..first + count { steps[i].recipe.make == setting.make })
    and every i in first + 1..first + count {
      steps[i].recipe.mix.transfer == setting.transfer
        and steps[i].recipe.mix.diluent == steps[first + 1].recipe.mix.diluent
    }
}

// Adds a series that one pipette setting carries all the way down, or refuses it.
pub fn add_series_with_setting(
  plan: Plan,
  parent: Size,
  series: [Request],
  setting: SeriesSetting,
) -> Family {
  claim if succeeds {
    has_one_setting(
      worksheet.steps_for(Plan { ..plan, family: result }),
      plan.family.end_of_branch(parent),
      series.size,
      setting,
    )
  }

  first = plan.family.end_of_branch(parent)
  end = first + series.size
  plain = add_series(plan.family, parent, series)
  var tubes = copy plain.tubes
  for at in first..end {
    invariant every i in first + 1..at {
      tubes[i].setting is some(it)
        and it.mix.transfer == setting.transfer
        and it.mix.diluent == rounding.dial_up(setting.make - setting.transfer)
    }

    (concentration, source) = (tubes[at].concentration, plain.parent_of(at).concentration)
    stored = if at == first {
      setting.for_first_tube(concentration, source)
    } else {
      setting.for_later_tube(concentration, source) else fail Unreadable {
        reason: "Tube {at - first + 1} would be too weak for this page to label to within 1%.",
      }
    }

    tubes[at] = Tube { ..tubes[at], at_least: setting.make, setting: stored }
  }

  // A tube that needs more than the setting makes would grow, and take a larger transfer.
  family = Family.of(tubes)
  steps = worksheet.steps_for(Plan { ..plan, family })
  if steps[first..end].any(
    it => it.recipe.make != setting.make or it.recipe.mix != it.tube.setting?.mix
  ) {
    fail Unreadable {
      reason: "Tubes of {volume_text(setting.make)} are too small for the Volume of each, the Transfer and the unusable remainder. Use a larger Transfer.",
    }
  }

  family
}
