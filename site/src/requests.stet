// A tube that an experiment asks for, and how it joins the outline.
import ./edits
import ./family { Family, Tube }
import ./units { Concentration, Volume }

// A tube that has no place in the outline yet. If its name is empty, it's given one.
pub data Request { name: Text, concentration: Concentration, own_use: Volume }

// The new tube's id is `family.unused_id()`.
pub fn add_under(family: Family, parent: Size, request: Request) -> Family {
  edits.add(family, parent, Tube {
    id: family.unused_id(),
    name: if request.name.is_empty() { family.unused_name("Tube") } else { request.name },
    concentration: request.concentration,
    own_use: request.own_use,
  })
}
