// What to say of a flagged tube that has no suggestion.
import ./plan { Plan }
import ./worksheet { Flag }

pub fn advice_for(plan: Plan, at: Size, flag: Flag) -> Text { usual_advice(flag) }

table usual_advice(flag: Flag) -> Str {
  :stock_short => "Ask for less in some of the tubes, or get more stock."
  :no_vessel   => "Split it between several tubes, or add a larger vessel under Equipment."
  :imprecise   => "Try making more of the tubes above it, or change the limit under Equipment."
  else         => "No simple change cures this. Try another volume, or add a pipette under Equipment."
}
