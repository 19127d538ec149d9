// The color of a solution, which fades as it's diluted.
import ./family { Family, stock }
import ./map_layout
import ./units { Concentration }

pub const dark_enough_for_white = 0.68

// Runs from 1 for the stock down to 0 for the plan's weakest tube, by powers of ten.
pub fn depth_of_color(family: Family, concentration: Concentration) -> F64 {
  1.0 - map_layout.fading(family, concentration)
}

// What's written on a tube's lid.
pub fn mark(at: Size) -> Text {
  if at == stock { "S" } else { "{at}" }
}

// A tube's number, on its own color.
pub view Swatch(family: Family, at: Size) {
  live depth = family.tubes.get(at).map(it => depth_of_color(family, it.concentration)) else 0.0

  <span
    class="swatch dyed"
    class.deep={@depth > dark_enough_for_white}
    style.--depth={@depth}
    aria-hidden="true"
  >
    {mark(at)}
  </span>
}
