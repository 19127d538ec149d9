// Shows what goes into the selected tube, and where all of it goes afterward.
import ./dye
import ./family { stock }
import ./rounding
import ./store
import ./units { volume_text }
import ./wording
import ./worksheet { Step }

// These are in the order that they're drawn, from the top of the tube down.
table Purpose | label: Str {
  spare       | "Spare"
  own_use     | "For the experiment"
  children    | "For other tubes"
  remainder   | "Unusable"
}

// `top` and `height` are shares of the whole volume. For a tube that runs short, that's its need.
data Band { key purpose: Purpose, volume: Int, top: F64, height: F64 }

fn bands_of(step: Step) -> List<Band> {
  recipe = step.recipe
  spare = max(step.spare(), 0)
  whole = F64(spare + step.tube.own_use + recipe.for_children + recipe.remainder)
  var bands = List<Band>(), above = 0
  for purpose in Purpose.all {
    volume = match purpose {
      :spare => spare
      :own_use => step.tube.own_use
      :children => recipe.for_children
      :remainder => recipe.remainder
    }

    if volume == 0 { continue }

    bands.push(Band { purpose, volume, top: F64(above) / whole, height: F64(volume) / whole })
    above += volume
  }

  bands
}

const surface = 22.0
const liquid_height = 100.0
const glass = "M8 6 V102 a20 20 0 0 0 40 0 V6"

pub view Contents(at: Size, step: Step) {
  live bands = bands_of(step)

  <section
    class="contents dyed"
    style.--depth={dye.depth_of_color(store.plan.family, step.tube.concentration)}
    aria-label="Contents"
  >
    <svg viewBox="0 0 56 126" aria-hidden="true">
      <clipPath id="inside-tube"><path d={glass}/></clipPath>
      <pattern
        id="stripes"
        width="6"
        height="6"
        patternUnits="userSpaceOnUse"
        patternTransform="rotate(45)"
      >
        <rect class="stripe" width="6" height="6"/>
        <rect class="between-stripes" width="2" height="6"/>
      </pattern>
      <g clip-path="url(#inside-tube)">
        for band in @bands {
          <rect
            class="band {band.purpose.name}"
            fill="url(#stripes)"
            x="8"
            width="40"
            y={surface + band.top * liquid_height}
            height={band.height * liquid_height}
          />
        }
      </g>
      <path class="shine" d="M15 28 V98"/>
      <path class="glass" d={glass}/>
      <path class="glass lip" d="M4 5 H52"/>
    </svg>
    <div>
      <h3>
        if at == stock {
          "Have {volume_text(step.recipe.make)} ready"
        } else {
          "Make {volume_text(step.recipe.make)}"
        }
        if at != stock and step.recipe.vessel is some(vessel) { <small>" · {vessel.name}"</small> }
      </h3>
      <dl>
        for band in @bands {
          <div>
            <dt><span class="key {band.purpose.name}"></span>{band.purpose.label}</dt>
            <dd>{volume_text(rounding.four_digits(band.volume))}</dd>
          </div>
        }
      </dl>
    </div>
  </section>
  if at != stock {
    <Mixing step={step} parent={store.steps[step.parent_at].tube.name}/>
  }
}

view Mixing(step: Step, parent: Str) {
  <dl class="mixing">
    <div>
      <dt>{parent} <small>{wording.tool_text(step.transfer_measure)}</small></dt>
      <dd>{volume_text(step.recipe.mix.transfer)}</dd>
    </div>
    if step.recipe.mix.diluent > 0 {
      <div>
        <dt>{store.plan.diluent} <small>{wording.tool_text(step.diluent_measure)}</small></dt>
        <dd>{volume_text(step.recipe.mix.diluent)}</dd>
      </div>
    }
    if step.accuracy is not none {
      <div>
        <dt>"Likely error" <small>"at worst {wording.worst_text(step)}"</small></dt>
        <dd>{wording.likely_text(step)}</dd>
      </div>
    }
  </dl>
}
