// Adds a serial dilution, with or without one pipette setting.
import ./family { Family, Refusal, Tube }
import ./plan { Plan }
import ./requests { Request, add_under }
import ./rounding
import ./setting { SeriesSetting }
import ./worksheet { Step }

// Each tube is made from the one before.
pub fn add_series(family: Family, parent: Size, series: [Request]) -> Family {
  var grown = copy family, last = parent
  for request in series {
    id = grown.unused_id()
    grown = add_under(grown, last, request)
    last = grown.position_of(id) else panic("it has just been added")
  }

  grown
}

// Each of the `count` tubes from `first` on makes the same volume. Each after the first takes just
// the transfer, and they all have the same diluent.
spec fn has_one_setting(steps: [Step], first: Int, count: Int, setting: SeriesSetting) -> Bool {
  first >= 0
    and first + count <= steps.size
    and (every i in first..first + count { steps[i].recipe.make == setting.make })
    and every i in first + 1..first + count {
      steps[i].recipe.mix.transfer == setting.transfer
        and steps[i].recipe.mix.diluent == steps[first + 1].recipe.mix.diluent
    }
}

// Adds a series that one pipette setting carries all the way down, or refuses it.
pub fn add_series_with_setting(
  plan: Plan,
  parent: Size,
  series: [Request],
  setting: SeriesSetting,
) -> Family {
  claim if succeeds {
    has_one_setting(
      worksheet.steps_for(Plan { ..plan, family: result }),
      plan.family.end_of_branch(parent),
      series.size,
      setting,
    )
  }

  first = plan.family.end_of_branch(parent)
  end = first + series.size
  family = with_setting(add_series(plan.family, parent, series), first, end, setting)
  steps = worksheet.steps_for(Plan { ..plan, family })
  if steps[first..end].any(it => has_outgrown(it, setting)) {
    fail Refusal.series_too_small(setting.make)
  }

  family
}

// Stores the setting in each tube from `first` up to `end`.
fn with_setting(family: Family, first: Size, end: Size, setting: SeriesSetting) -> Family {
  var tubes = copy family.tubes
  for at in first..end {
    invariant every i in first + 1..at {
      tubes[i].setting is some(it)
        and it.mix.transfer == setting.transfer
        and it.mix.diluent == rounding.dial_up(setting.make - setting.transfer)
    }

    (tube, parent) = (family.tubes[at], family.parent_of(at))
    stored = if at == first {
      setting.for_first_tube(tube.concentration, parent.concentration)
    } else {
      setting.for_later_tube(tube.concentration, parent.concentration)
        else fail Refusal.too_weak_to_label(at - first + 1)
    }

    tubes[at] = Tube { ..tube, at_least: setting.make, setting: stored }
  }

  Family.of(tubes)
}

// A tube that needs more than the setting makes would grow, and take a larger transfer.
fn has_outgrown(step: Step, setting: SeriesSetting) -> Bool {
  step.recipe.make != setting.make or step.recipe.mix != step.tube.setting?.mix
}
