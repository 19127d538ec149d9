// The outline of tubes. A Family can only be made by `Family.of`, so none ever breaks the claims
// below, whether it comes from an edit, a suggestion or a saved file.
import json { Json }
import ./made { Made, label_for }
import ./setting { TubeSetting }
import ./units { Concentration, Volume }

pub const max_tubes = 200

// The stock is always the first tube.
pub const stock: Size = 0

pub type TubeId = Int where 1 <= it <= 1_000_000_000

pub data Tube {
  key id: TubeId,
  name: Text,
  concentration: Concentration,
  // What the experiment takes. It's zero for a tube that's only there to make others from.
  own_use: Volume = 0,
  // The least to make, however little is needed. Making more gives a transfer that's measurable.
  at_least: Volume = 0,
  // It's none unless the tube was added in a series with a Transfer. setting.stet explains it.
  setting: TubeSetting? = none,
  // What can't be drawn from the bottom, if it isn't what's usual for the tube's vessel.
  remainder: Volume? = none,
  // How far the tube is indented.
  depth: Size = 0,
  // It's none until the tube is ticked.
  made: Made? = none,
  // What was taken from it for tubes that have since been removed or thrown away.
  lost: Int where it >= 0 = 0,
}

pub Tube is Json { setting as "preset" }

// `parents[i]` is the position of the tube that `tubes[i]` is made from. The stock's is its own.
pub type Family { pub readonly tubes: List<Tube>, pub readonly parents: List<Size> }
  claim 1 <= @tubes.size <= max_tubes and @parents.size == @tubes.size and @parents[stock] == stock
  claim @tubes[stock].depth == 0
  claim every i in 1..@tubes.size { is_indented_under(@tubes, i, @parents[i]) }
  // Ticks, the selection and suggestions all find a tube by its id.
  claim @tubes.all_distinct(tube => tube.id)
  // No tube is stronger than its parent.
  claim every i in 1..@tubes.size { @tubes[i].concentration <= @tubes[@parents[i]].concentration }
  // A ticked tube has the parent, the concentration and the least volume that it was made with.
  claim @tubes[stock].made is none
  claim every i in 1..@tubes.size { is_as_made(@tubes[i], @tubes[@parents[i]]) }

spec fn is_as_made(tube: Tube, parent: Tube) -> Bool {
  record = tube.made else return true
  tube.concentration == record.label.concentration
    and tube.at_least == record.label.at_least
    and parent.id == record.label.parent
    and parent.concentration == record.label.parent_concentration
}

// A tube's parent is the nearest one above it that's indented less, and it's one level less.
spec fn is_indented_under(tubes: [Tube], child: Int, parent: Int) -> Bool {
  0 <= parent < child < tubes.size
    and tubes[parent].depth + 1 == tubes[child].depth
    and every between in parent + 1..child { tubes[between].depth >= tubes[child].depth }
}

spec fn is_good_outline(tubes: [Tube]) -> Bool {
  1 <= tubes.size <= max_tubes
    and tubes[stock].depth == 0
    and tubes[stock].made is none
    and tubes.all_distinct(tube => tube.id)
    and every child in 1..tubes.size {
      any parent in 0..child {
        is_indented_under(tubes, child, parent)
          and tubes[child].concentration <= tubes[parent].concentration
          and is_as_made(tubes[child], tubes[parent])
      }
    }
}

pub type Refusal =
  | stronger_than_parent(child: Tube, parent: Tube)
  | too_many_tubes
  | not_an_outline
  | made_from_itself
  | stock_is_fixed
  | already_made(Tube)
  | parent_not_made(Tube)
  | series_too_small(make: Volume)
  | too_weak_to_label(number_in_series: Int)

pub fn Family.of(take tubes: List<Tube>) -> Family {
  claim if succeeds { identical(result.tubes, old tubes) }
  claim if is_good_outline(old tubes) { succeeds }

  if tubes.size > max_tubes { fail Refusal.too_many_tubes }
  if tubes.is_empty() or tubes[stock].depth != 0 { fail Refusal.not_an_outline }
  if Set.of(tubes.map(tube => tube.id)).size != tubes.size { fail Refusal.not_an_outline }
  if tubes[stock].made is not none { fail Refusal.stock_is_fixed }

  var parents: List<Size> = [stock]
  for i in 1..tubes.size {
    parent = tubes[..i].find_last_where(above => above.depth < tubes[i].depth)
      else fail Refusal.not_an_outline
    if tubes[parent].depth + 1 != tubes[i].depth { fail Refusal.not_an_outline }
    if tubes[i].made is some(record) and record.label != label_for(tubes[i], tubes[parent]) {
      fail Refusal.already_made(tubes[i])
    }

    if tubes[i].concentration > tubes[parent].concentration {
      fail Refusal.stronger_than_parent(tubes[i], tubes[parent])
    }

    parents.push(parent)
  }

  Family { tubes, parents }
}

// A family is saved as its tubes, and checked again when it's loaded.
pub Family is StandIn {
  fn stand_in(self) -> List<Tube> { @tubes }

  fn from_stand_in(take tubes: List<Tube>) -> Family? {
    Family.of(tubes) catch _ { return none }
  }
}

pub fn Family.position_of(self, id: Int) -> Size? {
  claim every i, tube in @tubes { (result == i) == (tube.id == id) }
  claim if result is some(at) { at < @tubes.size }

  @tubes.find_where(tube => tube.id == id)
}

pub fn Family.parent_of(self, at: Size) -> read Tube { @tubes[@parents[at]] }

// What a ticked tube has taken out of the parent that it has now.
pub fn Tube.taken_from_parent(self) -> Int {
  if @made is some(record) and not record.is_from_old_parent { record.mix.transfer } else { 0 }
}

// The positions of the tubes that are made straight from this one.
pub fn Family.children_of(self, at: Size) -> List<Size> {
  var children = List<Size>()
  for i in at + 1..@end_of_branch(at) {
    if @parents[i] == at { children.push(i) }
  }

  children
}

// A branch is a tube and all that descends from it. This is the position just past its end.
pub fn Family.end_of_branch(self, at: Size) -> Size {
  for i in at + 1..@tubes.size {
    if @tubes[i].depth <= @tubes[at].depth { return i }
  }

  @tubes.size
}

// The positions of the tubes that this one could be made from.
pub fn Family.possible_parents(self, at: Size) -> List<Size> {
  end = @end_of_branch(at)
  var found = List<Size>()
  for i, tube in @tubes {
    if not at <= i < end and tube.concentration >= @tubes[at].concentration { found.push(i) }
  }

  found
}

// The lowest id that no tube has.
pub fn Family.unused_id(self) -> TubeId {
  claim every tube in @tubes { tube.id != result }

  used = Set.of(@tubes.map(tube => tube.id))
  var id: TubeId = 1
  while used.has(id) { id += 1 }
  id
}

// The first of "Tube 1", "Tube 2" and so on that no tube is called.
pub fn Family.unused_name(self, stem: Str) -> Text {
  used = Set.of(@tubes.map(tube => tube.name))
  var number = 1
  while used.has("{stem} {number}") { number += 1 }
  "{stem} {number}"
}
