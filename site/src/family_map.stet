// Draws the family on a scale of concentration. The outline has all the same facts, and the keys.
import ./dye
import ./family { Family, stock }
import ./map_layout { Spot, lane_height, width }
import ./store
import ./wording
import ./worksheet { Step }

// The positions of a tube and of all those that it descends from.
fn lineage(family: Family, at: Size) -> Set<Size> {
  var found = Set.of([at]), next = at
  while next != stock {
    next = family.parents[next]
    found.add(next)
  }

  found
}

fn shortened(name: Str) -> Text {
  if name.char_count() <= 16 { name } else { "{name.first_bytes(15)}…" }
}

pub view FamilyMap() {
  live family = store.plan.family
  live spots = map_layout.spots(@family)
  live height = @spots[@spots.size - 1].y + lane_height * 0.7
  live lit = lineage(@family, store.selected)

  <figure class="card family-map">
    <svg viewBox="0 0 {width} {@height}" role="img" aria-label="The tubes, from strong to weak">
      for tick in map_layout.ticks(@family) {
        <line class="grid" x1={tick.x} x2={tick.x} y1="20" y2={@height}/>
        <text class="tick" x={tick.x} y="12">{store.plan.strength_text(tick.concentration)}</text>
      }
      for at, step in store.steps key step.tube.id {
        if at != stock {
          <Edge
            at={at}
            step={step}
            from={@spots[step.parent_at]}
            to={@spots[at]}
            is_lit={@lit.has(at)}
          />
        }
      }
      for at, step in store.steps key step.tube.id {
        <Node
          at={at}
          step={step}
          spot={@spots[at]}
          ends_lane={@spots.get(at + 1)?.y != @spots[at].y}
        />
      }
    </svg>
  </figure>
}

view Edge(at: Size, step: Step, from: Spot, to: Spot, is_lit: Bool) {
  live bend = min(min(to.x - from.x, to.y - from.y), 12.0)
  live ratio = wording.ratio_text(store.plan.family, at)

  <g class="edge" class.lit={is_lit} class.flagged={step.flags.has(:transfer_out_of_range)}>
    <path d="M{from.x} {from.y} V{to.y - @bend} q0 {@bend} {@bend} {@bend} H{to.x}"/>
    if to.x - from.x > 30.0 + 5.5 * F64(@ratio.size) {
      <text x={(from.x + to.x) / 2.0} y={to.y - 6.0}>{@ratio}</text>
    }
  </g>
}

view Node(at: Size, step: Step, spot: Spot, ends_lane: Bool) {
  live depth = dye.depth_of_color(store.plan.family, step.tube.concentration)

  <g
    class="node dyed"
    role="presentation"
    class.deep={@depth > dye.dark_enough_for_white}
    class.selected={at == store.selected}
    class.flagged={not step.flags.is_empty()}
    style.--depth={@depth}
    transform="translate({spot.x} {spot.y})"
    data-tip="{step.tube.name}, {store.plan.strength_text(step.tube.concentration)}"
    on.click={store.select_and_reveal(step.tube.id)}
  >
    <path d="M-9 -12 H9 q2 0 2 2 V2 a11 11 0 0 1 -22 0 V-10 q0 -2 2 -2 Z"/>
    <text class="mark" y="4">{dye.mark(at)}</text>
    if ends_lane {
      <text class="name" x="18" y="4">{shortened(step.tube.name)}</text>
    }
  </g>
}
