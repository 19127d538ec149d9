// Changes that might cure a flagged tube. These are only guesses, and remedies.stet decides which
// of them to offer.
import ./edits
import ./family { Family, Tube, stock }
import ./kit { Kit }
import ./plan { Plan }
import ./rounding
import ./units { Concentration, Volume }
import ./volumes
import ./worksheet { Step }

// An intermediate tube, which isn't in the outline yet.
pub data Link { concentration: Concentration, volume: Volume }

pub type Change =
  | new_parent(Size)
  | make_more(Volume)
  // The first link is made from `source`, and the flagged tube from the last.
  | intermediates(source: Size, links: List<Link>)

pub fn Change.apply(self, family: Family, at: Size) -> Family {
  match self {
    :new_parent(parent) => edits.move(family, at, parent)
    :make_more(at_least) => edits.update(family, at, Tube { ..family.tubes[at], at_least })
    :intermediates(source, links) => {
      id = family.tubes[at].id
      var next = if source == family.parents[at] { family } else { edits.move(family, at, source) }
      for link in links {
        position = next.position_of(id) else panic("an edit keeps the tube")
        next = edits.insert_above(next, position, intermediate(next, link))
      }

      next
    }
  }
}

fn intermediate(family: Family, link: Link) -> Tube {
  Tube {
    id: family.unused_id(),
    name: family.unused_name("Intermediate"),
    concentration: link.concentration,
    at_least: link.volume,
  }
}

const parents_to_try = 6

// The most promising come first.
pub fn new_parents(plan: Plan, steps: [Step], at: Size) -> List<Change> {
  ranked = sound_parents(plan, steps, at)
    .filter(parent => parent != steps[at].source)
    .sorted_by(parent => steps[at].if_made_from(parent, steps, plan.kit).rank())
  ranked[..min(ranked.size, parents_to_try)].map(parent => Change.new_parent(parent))
}

// The tubes that it could be made from, and that can themselves be measured.
fn sound_parents(plan: Plan, steps: [Step], at: Size) -> List<Size> {
  plan.family.possible_parents(at).filter(parent => steps[parent].accuracy is not none)
}

// Any more than this is a waste of dye, and an intermediate tube is better.
const most_growth = 10

// The volumes at which the transfer or the diluent reaches a handy part of a pipette's range,
// smallest first.
pub fn larger_volumes(step: Step, kit: Kit) -> List<Change> {
  recipe = step.recipe
  var found = Set<Volume>()
  for part in [recipe.mix.transfer, recipe.mix.diluent].filter(it => it > 0) {
    for pipette in kit.pipettes {
      for target in [pipette.least, pipette.most / 4, pipette.most / 2, pipette.most] {
        if not part < target <= part * most_growth { continue }
        scaled = recipe.make.mul_div(target, part, :up) else continue
        if Volume.of(rounding.tidy_up(scaled)) is some(volume) { found.add(volume) }
      }
    }
  }

  found.keys().sorted().map(volume => Change.make_more(volume))
}

// These give round numbers at the bench. The longest chain spans the whole range of concentrations.
const factors = [100, 50, 20, 10, 5, 2]
pub const longest_chain = 8

// Chains of `length` intermediates, each of which dilutes by the same factor.
pub fn chains(plan: Plan, steps: [Step], at: Size, length: Int) -> List<Change> {
  finest = plan.kit.pipettes.min_by(it => it.most) else return []
  portions = [finest.most, max(finest.most / 2, finest.least)]
  var found = List<Change>()
  for source in chain_sources(plan, steps, at) {
    for factor in factors {
      for portion in portions {
        links = chain(steps[source].tube.concentration, factor, portion, length) else continue
        if can_end_with(links[length - 1], steps[at], plan.kit) {
          found.push(:intermediates(source, links))
        }
      }
    }
  }

  found
}

// A chain starts from the tube's own parent, the stock, or the tube that's nearest in strength.
fn chain_sources(plan: Plan, steps: [Step], at: Size) -> Set<Size> {
  nearest = sound_parents(plan, steps, at).min_by(it => steps[it].tube.concentration) else stock
  Set.of([steps[at].source, stock, nearest])
}

// Each link is made from `portion` of the one before.
fn chain(start: Concentration, factor: Int, portion: Volume, length: Int) -> List<Link>? {
  volume = try Volume.of(portion * factor)
  var links = List<Link>(), concentration = start
  for _ in 0..length {
    concentration = try Concentration.of(concentration / factor)
    links.push(Link { concentration, volume })
  }

  links
}

fn can_end_with(last: Link, step: Step, kit: Kit) -> Bool {
  if last.concentration <= step.tube.concentration { return false }
  mix = volumes.mix_for(step.recipe.make, step.tube.concentration, last.concentration)
  kit.measure(mix.transfer) is :in_range(_)
}
