// Who goes without, when a ticked tube needs more than it holds. The stock is never ticked, and has
// its own flag, `stock_short`.
import ./family { Family }
import ./volumes { Recipe }

// A ticked tube holds its transfer and its diluent. This is how much more than that it needs.
pub spec fn lack_of(at: Int, family: Family, recipes: [Recipe]) -> Int {
  (tube, recipe) = (family.tubes[at], recipes[at])
  tube.own_use + recipe.remainder + recipe.for_children - (recipe.mix.transfer + recipe.mix.diluent)
}

// The transfers that a tube's unticked children, from `first` on, are still waiting for.
pub spec fn awaited(parent: Int, first: Int, family: Family, recipes: [Recipe]) -> Int {
  range_list(first, recipes.size).sum(i => {
    if family.parents[i] == parent and family.tubes[i].made is none {
      recipes[i].mix.transfer
    } else {
      0
    }
  })
}

// Unticked children are served last, in the list's order. So one doesn't fit if its parent would be
// short even without those that come after it.
pub spec fn goes_without(child: Int, family: Family, recipes: [Recipe]) -> Bool {
  parent = family.parents[child]
  family.tubes[child].made is none
    and family.tubes[parent].made is not none
    and lack_of(parent, family, recipes) > awaited(parent, child + 1, family, recipes)
}

// Says of each tube whether its parent runs out before it has been served.
pub fn unserved(family: Family, recipes: [Recipe]) -> List<Bool> {
  require recipes.size == family.tubes.size
  claim result.size == recipes.size
  claim every i in 1..recipes.size { result[i] == goes_without(i, family, recipes) }

  var found = List.filled(recipes.size, false)
  var later = List.filled(recipes.size, 0)
  for i in reverse 1..recipes.size {
    invariant every k in 0..recipes.size { later[k] == awaited(k, i, family, recipes) }

    parent = family.parents[i]
    if family.tubes[i].made is not none { continue }
    found[i] = family.tubes[parent].made is not none
      and recipes[parent].spare(family.tubes[parent]) + later[parent] < 0
    later[parent] += recipes[i].mix.transfer
  }

  found
}
