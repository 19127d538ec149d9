// What to say of a flagged tube that has no suggestion.
import ./family { stock }
import ./plan { Plan }
import ./remedies { Remedy }
import ./units { Volume, volume_text }
import ./worksheet { Flag }

pub fn advice_for(plan: Plan, at: Size, flag: Flag) -> Text {
  if plan.family.tubes[at].made is not none {
    return "It's already made. Press Make again to change it."
  }

  on_hand = plan.stock_on_hand else return usual_advice(flag)
  needed = stock_for_remedy(plan, at) else return usual_advice(flag)
  "More stock would help. A suggestion needs {volume_text(needed)}, and you have {volume_text(on_hand)}."
}

// What the stock would need after the first suggestion that the tube would have with On hand blank.
// One that needs more than can be entered there is passed over.
fn stock_for_remedy(plan: Plan, at: Size) -> Volume? {
  // Entering that amount under On hand gives the tube a suggestion.
  claim if result is some(amount) {
    stocked = Plan { ..plan, stock_on_hand: amount }
    not remedies.remedies_for(stocked, worksheet.steps_for(stocked), at).is_empty()
  }

  for remedy in remedies_with(none, plan, at) {
    needed = worksheet.steps_for(Plan { ..plan, family: remedy.family })[stock].recipe.make
    amount = Volume.of(needed) else continue
    if not remedies_with(amount, plan, at).is_empty() { return amount }
  }

  none
}

fn remedies_with(on_hand: Volume?, plan: Plan, at: Size) -> List<Remedy> {
  stocked = Plan { ..plan, stock_on_hand: on_hand }
  remedies.remedies_for(stocked, worksheet.steps_for(stocked), at)
}

table usual_advice(flag: Flag) -> Str {
  :stock_short     => "Ask for less in some of the tubes, or get more stock."
  :no_vessel       => "Split it between several tubes, or add a larger vessel under Equipment."
  :imprecise       => "Try making more of the tubes above it, or change the limit under Equipment."
  :parent_runs_out => "Ask for less, or press Make again on the tube that it's made from."
  else             => "No simple change cures this. Try another volume, or add a pipette under Equipment."
}
