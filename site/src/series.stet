// Adds a serial dilution, with or without one pipette setting.
import ./family { Family, Tube }
import ./plan { Plan }
import ./requests { Request, add_under }
import ./rounding
import ./setting { SeriesSetting }
import ./units { Unreadable, volume_text }
import ./worksheet { Step }

// Each tube is made from the one before.
pub fn add_series(family: Family, parent: Size, series: [Request]) -> Family {
  var grown = copy family, last = parent
  for request in series {
    id = grown.unused_id()
    grown = add_under(grown, last, request)
    last = grown.position_of(id) else panic("it has just been added")
  }

  grown
}

// Each of the `count` tubes from `first` on makes the same volume. Each after the first takes just
// the transfer, and they all have the same diluent.
spec fn has_one_setting(steps: [Step], first: Int, count: Int, setting: SeriesSetting) -> Bool {
  first >= 0
    and first + count <= steps.size
    and (every i in first..first + count { steps[i].recipe.make == setting.make })
    and every i in first + 1..first + count {
      steps[i].recipe.mix.transfer == setting.transfer
        and steps[i].recipe.mix.diluent == steps[first + 1].recipe.mix.diluent
    }
}

// Adds a series that one pipette setting carries all the way down, or refuses it.
pub fn add_series_with_setting(
  plan: Plan,
  parent: Size,
  series: [Request],
  setting: SeriesSetting,
) -> Family {
  claim if succeeds {
    has_one_setting(
      worksheet.steps_for(Plan { ..plan, family: result }),
      plan.family.end_of_branch(parent),
      series.size,
      setting,
    )
  }

  first = plan.family.end_of_branch(parent)
  end = first + series.size
  plain = add_series(plan.family, parent, series)
  var tubes = copy plain.tubes
  for at in first..end {
    invariant every i in first + 1..at {
      tubes[i].setting is some(it)
        and it.mix.transfer == setting.transfer
        and it.mix.diluent == rounding.dial_up(setting.make - setting.transfer)
    }

    (concentration, source) = (tubes[at].concentration, plain.parent_of(at).concentration)
    stored = if at == first {
      setting.for_first_tube(concentration, source)
    } else {
      setting.for_later_tube(concentration, source) else fail Unreadable {
        reason: "Tube {at - first + 1} would be too weak for this page to label to within 1%.",
      }
    }

    tubes[at] = Tube { ..tubes[at], at_least: setting.make, setting: stored }
  }

  // A tube that needs more than the setting makes would grow, and take a larger transfer.
  family = Family.of(tubes)
  steps = worksheet.steps_for(Plan { ..plan, family })
  if steps[first..end].any(
    it => it.recipe.make != setting.make or it.recipe.mix != it.tube.setting?.mix
  ) {
    fail Unreadable {
      reason: "Tubes of {volume_text(setting.make)} are too small for the Volume of each, the Transfer and the unusable remainder. Use a larger Transfer.",
    }
  }

  family
}
