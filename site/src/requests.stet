// Adds the tubes that experiments ask for.
import unicode
import ./edits
import ./family { Family, Tube, stock }
import ./plan { Plan }
import ./remedies
import ./units { Concentration, Scale, Volume }
import ./worksheet

// A tube that has no place in the outline yet. If its name is empty, it's given one.
pub data Request { name: Text, concentration: Concentration, own_use: Volume }

// A blank volume is for a tube that only feeds others.
pub fn read_request(name: Str, concentration: Str, own_use: Str, scale: Scale) -> Request {
  Request {
    name: unicode.trim(name),
    concentration: units.read_concentration(concentration, scale),
    own_use: if own_use.is_blank() { 0 } else { units.read_volume(own_use) },
  }
}

// The new tube's id is `family.unused_id()`.
pub fn add_under(family: Family, parent: Size, request: Request) -> Family {
  edits.add(family, parent, Tube {
    id: family.unused_id(),
    name: if request.name.is_empty() { family.unused_name("Tube") } else { request.name },
    concentration: request.concentration,
    own_use: request.own_use,
  })
}

// Makes the tube from the stock, unless it would be flagged there and another tube is better.
pub fn add_anywhere(plan: Plan, request: Request) -> Family {
  added = Plan { ..plan, family: add_under(plan.family, stock, request) }
  steps = worksheet.steps_for(added)
  last = steps.size - 1
  if steps[last].flags.is_empty() { return added.family }
  remedies.better_parent(added, steps, last)?.family else added.family
}
