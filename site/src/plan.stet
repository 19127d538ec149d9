// All that a person enters, and what they have made so far. Everything else on the page is worked
// out from this.
import json { Json }
import ./family { Family }
import ./kit { Kit }
import ./units { Concentration, Scale, Volume }

pub data Plan {
  scale: Scale,
  family: Family,
  kit: Kit,
  diluent: Text = "diluent",
  // If it's none, there's taken to be plenty.
  stock_on_hand: Volume? = none,
}

pub Plan is Json

pub fn Plan.strength_text(self, concentration: Concentration) -> Text {
  units.concentration_text(concentration, @scale)
}
