// Changes that might cure a flagged tube. These are only guesses, and remedies.stet decides which
// of them to offer.
import ./edits
import ./family { Family, Tube, stock }
import ./kit { Kit }
import ./plan { Plan }
import ./rounding
import ./units { Concentration, Volume, microliter }
import ./volumes
import ./worksheet { Step }

// An intermediate tube, which isn't in the outline yet.
pub data Link { concentration: Concentration, volume: Volume }

pub type Change =
  | new_parent(Size)
  | make_more(Volume)
  // The first link is made from the tube at `parent_at`, and the flagged tube from the last.
  | intermediates(parent_at: Size, links: List<Link>)

pub fn Change.apply(self, family: Family, at: Size) -> Family {
  match self {
    :new_parent(parent) => edits.move(family, at, parent)
    :make_more(at_least) => edits.update(family, at, Tube { ..family.tubes[at], at_least })
    :intermediates(parent_at, links) => {
      id = family.tubes[at].id
      var next = if parent_at == family.parents[at] {
        family
      } else {
        edits.move(family, at, parent_at)
      }

      for link in links {
        position = next.position_of(id) else panic("an edit keeps the tube")
        next = edits.insert_above(next, position, intermediate(next, link))
      }

      next
    }
  }
}

fn intermediate(family: Family, link: Link) -> Tube {
  Tube {
    id: family.unused_id(),
    name: family.unused_name("Intermediate"),
    concentration: link.concentration,
    at_least: link.volume,
  }
}

// Trying a change on a large plan is slow, so only those that look best in a trial are proposed.
const shortlist_size = 6

// A guess that seems to overdraw a ticked tube comes last, so that it can't crowd out a cure.
data Guess { change: Change, outcome: Step, overdraws: Bool }

fn shortlist(guesses: [Guess]) -> List<Change> {
  ranked = guesses.sorted_by(guess => (guess.overdraws, guess.outcome.rank()))
  ranked[..min(ranked.size, shortlist_size)].map(guess => guess.change)
}

pub fn new_parents(plan: Plan, steps: [Step], at: Size) -> List<Change> {
  step = steps[at]
  others = sound_parents(plan, steps, at).filter(parent => parent != step.parent_at)
  shortlist(others.map(parent => {
    outcome = steps[parent].trial(step.tube.concentration, step.recipe.make, plan.kit)
    overdraws = outcome.recipe.mix.transfer > room_in(parent, steps, at)
    Guess { change: :new_parent(parent), outcome, overdraws }
  }))
}

// What a parent can give toward the tube at `at`. An unticked tube grows to give whatever is asked.
// A tube keeps its turn with its own parent, and is served last by any other.
fn room_in(parent_at: Size, steps: [Step], at: Size) -> Int {
  if steps[parent_at].tube.made is none { return Int.max_value() }
  if parent_at != steps[at].parent_at { return steps[parent_at].spare() }

  waiting = steps[at..].filter(it => it.parent_at == parent_at and it.tube.made is none)
  steps[parent_at].spare() + waiting.sum(it => it.recipe.mix.transfer)
}

// The tubes that it could be made from, and that can themselves be measured.
fn sound_parents(plan: Plan, steps: [Step], at: Size) -> List<Size> {
  plan.family.possible_parents(at).filter(parent => steps[parent].accuracy is not none)
}

// Any more than this is a waste of dye, and an intermediate tube is better.
const most_growth = 10

// The volumes at which the transfer or the diluent reaches a handy part of a pipette's range,
// smallest first.
pub fn larger_volumes(step: Step, kit: Kit) -> List<Change> {
  recipe = step.recipe
  var found = Set<Volume>()
  for part in [recipe.mix.transfer, recipe.mix.diluent].filter(it => it > 0) {
    for pipette in kit.pipettes {
      for target in [pipette.least, pipette.most / 4, pipette.most / 2, pipette.most] {
        if not part < target <= part * most_growth { continue }
        scaled = Volume.of(recipe.make.mul_div(target, part, :up) else continue) else continue
        if Volume.of(rounding.tidy_up(scaled)) is some(volume) { found.add(volume) }
      }
    }
  }

  found.keys().sorted().map(volume => Change.make_more(volume))
}

// These give round numbers at the bench. The longest chain spans the whole range of concentrations.
const factors = [100, 50, 20, 10, 5, 2]
pub const longest_chain = 8

// Chains of `length` intermediates that could lead to the tube.
pub fn chains(plan: Plan, steps: [Step], at: Size, length: Int) -> List<Change> {
  var guesses = List<Guess>()
  for parent_at in chain_parents(plan, steps, at) {
    (strength, room) = (steps[parent_at].tube.concentration, room_in(parent_at, steps, at))
    for links in chains_from(strength, length, plan.kit) {
      outcome = try_chain(steps[parent_at], links, steps[at], plan.kit) else continue
      overdraws = volumes.mix_for(links[0].volume, links[0].concentration, strength).transfer > room
      guesses.push(Guess { change: :intermediates(parent_at, links), outcome, overdraws })
    }
  }

  shortlist(guesses)
}

// A chain starts from the tube's own parent, the stock, or the tube that's nearest in strength.
fn chain_parents(plan: Plan, steps: [Step], at: Size) -> Set<Size> {
  nearest = sound_parents(plan, steps, at).min_by(it => steps[it].tube.concentration) else stock
  Set.of([steps[at].parent_at, stock, nearest])
}

// Every link dilutes by the same factor but the last, which can so be set to suit the tube.
fn chains_from(start: Concentration, length: Int, kit: Kit) -> Set<List<Link>> {
  var found = Set<List<Link>>()
  for portion in handy_portions(kit) {
    for usual in factors {
      for last in factors {
        found.add(chain(start, List.filled(length - 1, usual) + [last], portion) else continue)
      }
    }
  }

  found
}

// A full or a half fill of a small pipette is exact, and uses little dye. The very smallest are
// rough even when they're full, so one that holds under 10 µL is a last resort.
fn handy_portions(kit: Kit) -> List<Volume> {
  pipette = kit.pipettes.filter(it => it.most >= 10 * microliter).min_by(it => it.most)
    else kit.pipettes.max_by(it => it.most)
    else return []
  [pipette.most, max(pipette.most / 2, pipette.least)]
}

fn chain(start: Concentration, dilutions: [Int], portion: Volume) -> List<Link>? {
  var links = List<Link>(), concentration = start
  for factor in dilutions {
    concentration = try Concentration.of(concentration / factor)
    links.push(Link { concentration, volume: try Volume.of(portion * factor) })
  }

  links
}

// Returns how `goal` would turn out, or none if the chain's end is too weak or too strong for it.
fn try_chain(parent: Step, links: [Link], goal: Step, kit: Kit) -> Step? {
  (wanted, end) = (goal.tube.concentration, links[links.size - 1].concentration)
  if end <= wanted { return none }
  if kit.measure(volumes.mix_for(goal.recipe.make, wanted, end).transfer) is not :in_range(_) {
    return none
  }

  var reached = parent
  for link in links {
    reached = reached.trial(link.concentration, link.volume, kit)
  }

  reached.trial(wanted, goal.recipe.make, kit)
}
