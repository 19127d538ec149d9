// Reads the equipment that a person describes.
import ./kit { Hundredths, Percent, Pipette, Vessel }
import ./units { Unreadable, nanoliter, read_name, read_volume }

pub fn read_percent(text: Str) -> Percent {
  number = (text.trim().strip_suffix("%") else text).trim()
  Percent.of(Hundredths.read(number) else -1)
    else fail Unreadable { reason: "Give a percentage from 0 to 50, with two decimals at most." }
}

pub fn read_pipette(name: Str, least: Str, most: Str, tolerance: Str) -> Pipette {
  (low, high) = (read_volume(least), read_volume(most))
  if low < nanoliter {
    fail Unreadable { reason: "The smallest volume has to be at least 1 nL." }
  }

  if low > high {
    fail Unreadable { reason: "The smallest volume is more than the largest." }
  }

  Pipette { name: read_name(name), least: low, most: high, tolerance: read_percent(tolerance) }
}

pub fn read_vessel(name: Str, capacity: Str, remainder: Str) -> Vessel {
  (whole, left) = (read_volume(capacity), read_volume(remainder))
  if left >= whole {
    fail Unreadable { reason: "The remainder has to be less than the capacity." }
  }

  Vessel { name: read_name(name), capacity: whole, remainder: left }
}
