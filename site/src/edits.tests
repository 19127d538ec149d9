import ./helpers { family_from, molar, sketch }

fn sample() -> Family {
  family_from(["S, 1 mM", "  A, 100 uM", "    B, 10 uM", "      C, 1 uM", "  D, 50 uM"])
}

fn new_tube(concentration: Str) -> Tube {
  Tube { id: 99, name: "N", concentration: molar(concentration) }
}

test "each edit changes the outline as it should" {
  expect sketch(add(sample(), 1, new_tube("1 uM"))) == "S .A ..B ...C ..N .D"
  expect sketch(update(sample(), 2, new_tube("1 uM"))) == "S .A ..N ...C .D"
  expect sketch(remove(sample(), 1)) == "S .B ..C .D"
  expect sketch(insert_above(sample(), 2, new_tube("20 uM"))) == "S .A ..N ...B ....C .D"
  expect sketch(move(sample(), 2, 4)) == "S .A .D ..B ...C"
  expect sketch(move(sample(), 4, 0, before: 1)) == "S .D .A ..B ...C"
  expect sketch(move(sample(), 4, 1, before: 2)) == "S .A ..D ..B ...C"
}

test "no edit leaves a tube stronger than its parent" {
  expect add(sample(), 2, new_tube("11 uM")) fails :stronger_than_parent(_, _)
  expect update(sample(), 2, new_tube("101 uM")) fails :stronger_than_parent(_, _)
  expect update(sample(), 2, new_tube("0.9 uM")) fails :stronger_than_parent(_, _)
  expect insert_above(sample(), 2, new_tube("9 uM")) fails :stronger_than_parent(_, _)
  expect move(sample(), 1, 4) fails :stronger_than_parent(_, _)
}

test "the stock stays at the top, and no tube is made from itself" {
  expect remove(sample(), stock) fails :stock_is_fixed
  expect move(sample(), stock, 1) fails :stock_is_fixed
  expect move(sample(), 1, 1) fails :made_from_itself
  expect move(sample(), 1, 3) fails :made_from_itself
}

type Edit = add(u8) | remove(u8) | insert(u8) | move(u8, u8, u8)

// The model is just each tube's id and its parent's.
fn parent_ids(family: Family) -> Map<Int, Int> {
  var parents = Map<Int, Int>()
  for i in 1..family.tubes.size { parents[family.tubes[i].id] = family.parent_of(i).id }
  parents
}

test "an edit changes nobody else's parent" (changes: List<Edit>) {
  var family = family_from(["S, 1 mM", "  A, 1 mM", "    B, 1 mM", "  C, 1 mM"])
  for change in changes {
    var model = parent_ids(family)
    (tubes, count) = (copy family.tubes, family.tubes.size)
    tube = Tube { ..new_tube("1 mM"), id: family.unused_id() }
    match change {
      :add(_) | :insert(_) if count == 200 => {
        expect add(family, stock, tube) fails :too_many_tubes
        expect insert_above(family, 1, tube) fails :too_many_tubes
      }
      :add(n) => {
        model[tube.id] = tubes[n % count].id
        family = add(family, n % count, tube)
      }
      :remove(n) if n % count != stock => {
        gone = tubes[n % count].id
        heir = model.swap_remove(gone) else panic("it has a parent")
        for _, edit parent in model {
          if parent == gone { parent = heir }
        }

        family = remove(family, n % count)
      }
      :insert(n) if n % count != stock => {
        model[tube.id] = family.parent_of(n % count).id
        model[tubes[n % count].id] = tube.id
        family = insert_above(family, n % count, tube)
      }
      :move(n, to, before) if family.possible_parents(n % count).has(to % count) => {
        model[tubes[n % count].id] = tubes[to % count].id
        family = move(family, n % count, to % count, before: before % count)
      }
      else => {}
    }

    expect parent_ids(family) == model
  }
}
