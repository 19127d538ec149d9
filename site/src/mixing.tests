// Follows real glassware through drawn mornings, by README.md's rules for made tubes, and holds the
// plan to it. It's a model, so it keeps its own count of what's in each tube.
import random
import ./edits
import ./family { Family, Refusal, Tube, stock }
import ./helpers { draw_plan }
import ./plan { Plan }
import ./rack
import ./units { microliter }
import ./wording { refusal_text }
import ./worksheet { Step }

// A real tube. It keeps its place in the lab's list, even once it has been thrown away.
data Glass { poured_from: Size, left: Int, step: Step, parent: Int }

// The first glass is the stock's bottle, which counts down from nothing. `in_rack` has the glass of
// each ticked tube, by its id.
data Lab { glasses: List<Glass>, in_rack: Map<Int, Size> = Map() }

type Move = tick | untick | make_again | remove | add | move | strength | need | least | equipment

const moves: List<Move> = [:tick, :tick, :tick, :tick, :add, :need] + Move.all

// The ids of the tubes that this one descends from.
fn above(family: Family, at: Size) -> List<Int> {
  if at == stock { return [] }
  above(family, family.parents[at]) + [Int(family.parent_of(at).id)]
}

// The first ticked tube in the list that passes the test, as a refusal.
fn Lab.blocked_by(self, family: Family, is_in_the_way: fn(Size) -> Bool) -> Refusal? {
  for i, tube in family.tubes {
    if @in_rack.has(tube.id) and is_in_the_way(i) { return :already_made(tube) }
  }

  none
}

fn Lab.refusal(self, move: Move, family: Family, at: Size, to: Size) -> Refusal? {
  (id, parent) = (family.tubes[at].id, family.parents[at])
  match move {
    :tick if @in_rack.has(id) => :already_made(family.tubes[at])
    :tick if parent != stock and not @in_rack.has(family.tubes[parent].id) =>
      :parent_not_made(family.tubes[parent])
    :least => @blocked_by(family, i => i == at)
    :untick => @blocked_by(family, i => @glass_of(family, i).poured_from == @in_rack.get(id))
    :remove => @blocked_by(family, i => family.parents[i] == at)
    :move => @blocked_by(family, i => i == at and to != parent)
    :strength => @blocked_by(family, i => i == at or above(family, i).has(id))
    else => none
  }
}

fn Lab.glass_of(self, family: Family, at: Size) -> read Glass {
  @glasses[@in_rack.get(family.tubes[at].id) else panic("it isn't ticked")]
}

fn Lab.follow(edit self, move: Move, plan: Plan, at: Size) {
  (id, parent) = (plan.family.tubes[at].id, plan.family.parent_of(at).id)
  if move == :tick {
    step = worksheet.steps_for(plan)[at]
    poured_from = @in_rack.get(parent) else 0
    @glasses[poured_from].left -= step.recipe.mix.transfer
    @in_rack[id] = @glasses.size
    @glasses.push(Glass { poured_from, left: step.recipe.mix.total(), step, parent })
  } else if move is :untick | :make_again | :remove and @in_rack.swap_remove(id) is some(gone) {
    glass = copy @glasses[gone]
    if move == :untick {
      @glasses[glass.poured_from].left += glass.step.recipe.mix.transfer
    }
  }
}

fn after(move: Move, plan: Plan, at: Size, to: Size, amount: units.Volume) -> Plan {
  (family, tube) = (plan.family, plan.family.tubes[at])
  if move == :equipment {
    return Plan { ..plan, kit: draw_plan(u32.wrap(amount + at), 0).kit }
  }

  next = match move {
    :tick => rack.tick(plan, at)
    :untick => rack.untick(family, at)
    :make_again => rack.make_again(family, at)
    :remove => edits.remove(family, at)
    :add => edits.add(family, at, Tube {
      id: family.unused_id(),
      name: family.unused_name("Late"),
      concentration: max(tube.concentration / 10, 1),
      own_use: amount,
    })
    :move => edits.move(family, at, to)
    :strength => edits.update(family, at, Tube { ..tube, concentration: tube.concentration + 1 })
    :least => edits.update(family, at, Tube { ..tube, at_least: tube.at_least + microliter })
    else => edits.update(family, at, Tube { ..tube, own_use: amount })
  }

  Plan { ..plan, family: next }
}

// Makes the unticked tubes from what's really left, in the list's order.
fn Lab.expect_agreement(self, plan: Plan) {
  (family, steps) = (plan.family, worksheet.steps_for(plan))
  var left = List<Int>()
  for i, step in steps {
    expect (step.tube.made is not none) == @in_rack.has(step.tube.id)
    kept = step.tube.own_use + step.recipe.remainder
    if i == stock {
      left.push(step.recipe.make + @glasses[0].left - kept)
    } else if step.tube.made is none {
      left[step.parent_at] -= step.recipe.mix.transfer
      left.push(step.recipe.make - kept)
      expect step.flags.has(:parent_runs_out)
        == (steps[step.parent_at].tube.made is not none and left[step.parent_at] < 0)
    } else {
      glass = @glass_of(family, i)
      (was, now) = (glass.step.recipe, step.recipe)
      expect (now.make, now.mix, now.vessel) == (was.make, was.mix, was.vessel)
      expect step.accuracy == glass.step.accuracy and family.parent_of(i).id == glass.parent
      expect step.tube.concentration == glass.step.tube.concentration
      expect not step.flags.has(:parent_runs_out)
      left.push(glass.left - kept)
    }
  }

  for i, step in steps {
    expect step.spare() == left[i] and step.flags.has(:runs_short) == (left[i] < 0)
    if step.flags.has(:runs_short) { expect step.shortfall == -left[i] }
    if step.flags.has(:parent_runs_out) { expect step.shortfall == -left[step.parent_at] }
  }
}

test "no ticked tube changes and no drop is counted twice, whatever happens" (seed: u32) {
  set_time_limit(120s)
  var rng = random.new(seed), plan = draw_plan(seed, 5)
  bottle = Glass { poured_from: 0, left: 0, step: worksheet.steps_for(plan)[stock], parent: 0 }
  var lab = Lab { glasses: [bottle] }
  for _ in 0..80 {
    (move, at) = (moves[rng.below(moves.size)], rng.below(plan.family.tubes.size))
    if at == stock and move is :tick | :remove | :move { continue }
    parents = plan.family.possible_parents(at)
    to = if at == stock { stock } else { parents[rng.below(parents.size)] }
    expected = lab.refusal(move, plan.family, at, to)
    next = after(move, plan, at, to, rng.below(3000) * microliter) catch refusal {
      expect refusal_text(refusal, plan) == expected.map(it => refusal_text(it, plan))
        or (expected is none and refusal is :stronger_than_parent(_, _))
      continue
    }

    expect expected is none
    lab.follow(move, plan, at)
    plan = next
    lab.expect_agreement(plan)
  }
}
