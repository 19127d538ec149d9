// Rounds to numbers that a person can remember, or set on a pipette.

// Rounds up to two digits, as from 1020 to 1100.
pub fn tidy_up(amount: Int) -> Int {
  require amount >= 0
  claim amount <= result and 10 * result <= 11 * amount

  round_up_to(amount, step_for(amount, 10))
}

// A pipette's dial has three digits, or four if the first is a 1. So it can be set to 199.9 or 201,
// but not to 200.5.
const dial_steps = 200

pub fn dial_up(amount: Int) -> Int {
  require amount >= 0
  claim amount <= result and 200 * result <= 201 * amount

  round_up_to(amount, step_for(amount, dial_steps))
}

pub fn dial_nearest(amount: Int) -> Int {
  require amount >= 0
  claim 399 * amount <= 400 * result <= 401 * amount

  round_to(amount, step_for(amount, dial_steps))
}

pub fn four_digits(amount: Int) -> Int {
  require amount >= 0

  round_to(amount, step_for(amount, 1000))
}

fn round_to(amount: Int, step: Int) -> Int { amount + step / 2 - (amount + step / 2) % step }

fn round_up_to(amount: Int, step: Int) -> Int {
  require amount >= 0 and step >= 1
  claim amount <= result < amount + step

  if amount % step == 0 { amount } else { amount + step - amount % step }
}

// The largest power of ten that goes into `amount` at least `times` times, or else 1.
fn step_for(amount: Int, times: Int) -> Int {
  require amount >= 0 and times >= 1
  claim result == 1 or (result > 1 and result <= amount / times)

  var step = 1
  while step * 10 <= amount / times { step *= 10 }
  step
}

expect [0, 99, 100, 101, 1020, 9901].map(tidy_up) == [0, 99, 100, 110, 1100, 10_000]
expect [10_989, 19_990, 20_001, 49_500].map(dial_up) == [10_990, 19_990, 20_100, 49_500]
expect [3333, 6666, 13_333].map(dial_nearest) == [3330, 6670, 13_330]
expect [999, 31_250, 666_666].map(four_digits) == [999, 31_250, 666_700]
