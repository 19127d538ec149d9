// The color of a solution, which fades as it's diluted.
import ./family { Family, stock }
import ./units { Concentration }

// Runs from 1 for the stock down to 0 for the plan's weakest tube, by powers of ten.
pub fn depth_of_color(family: Family, concentration: Concentration) -> F64 {
  strongest = F64(family.tubes[stock].concentration)
  weakest = F64(family.tubes.map(tube => tube.concentration).min() else concentration)
  1.0 - (strongest / F64(concentration)).log10() / max((strongest / weakest).log10(), 2.0)
}

// A tube's number, on its own color.
pub view Swatch(family: Family, at: Size) {
  live depth = family.tubes.get(at).map(it => depth_of_color(family, it.concentration)) else 0.0

  <span class="swatch dyed" class.deep={@depth > 0.55} style.--depth={@depth} aria-hidden="true">
    if at == stock { "S" } else { "{at}" }
  </span>
}
