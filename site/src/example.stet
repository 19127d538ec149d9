// The plan that a first visit shows. Some of its tubes can't be made as they stand, so that there's
// something to fix.
import ./family { Family, Tube, TubeId }
import ./kit
import ./plan { Plan }
import ./units

pub fn example_plan() -> Plan {
  family = Family.of([
    tube(1, 0, "Methylene blue", "10 mM", "0"),
    tube(2, 1, "Working solution", "500 µM", "0"),
    tube(3, 2, "Cell stain", "100 µM", "4 mL"),
    tube(4, 2, "Standard 1", "40 µM", "1 mL"),
    tube(5, 3, "Standard 2", "20 µM", "1 mL"),
    tube(6, 4, "Standard 3", "10 µM", "1 mL"),
    tube(7, 5, "Standard 4", "5 µM", "1 mL"),
    tube(8, 1, "Uptake assay", "250 nM", "2 mL"),
    tube(9, 1, "Detection limit", "500 pM", "1 mL"),
  ]) catch _ {
    panic("the example is an outline")
  }

  Plan { scale: :molar, family, kit: kit.usual_kit(), diluent: "PBS" }
}

fn tube(id: TubeId, depth: Size, name: Str, strength: Str, own_use: Str) -> Tube {
  {
    Tube {
      id,
      depth,
      name,
      concentration: units.read_concentration(strength, :molar),
      own_use: units.read_volume(own_use),
    }
  } catch _ {
    panic("the example's quantities can be read")
  }
}
