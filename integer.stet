// The types that have exact intervals. The search relies on a rise being a positive interval, so
// the list is closed to callers.

// Callers can name this. But they can't add a type to it, since they can't name HasIntervals.
pub trait Integer: HasIntervals + Plain {}

internal trait HasIntervals: Ordered {
  // The value itself, for claims.
  spec number(self) -> Int

  // An i128 has room for the distance between any two values.
  interval_to(self, other: Self) -> i128
    claim result == other.number() - @number()
    claim (result > 0) == (self < other) and (result == 0) == (self == other)
    claim (result < 0) == (other < self)
}

Int is Integer, HasIntervals {
  spec fn number(self) -> Int { self }
  fn interval_to(self, other: Int) -> i128 { i128(other) - i128(self) }
}

i8 is Integer, HasIntervals {
  spec fn number(self) -> Int { self }
  fn interval_to(self, other: i8) -> i128 { i128(other) - i128(self) }
}

i16 is Integer, HasIntervals {
  spec fn number(self) -> Int { self }
  fn interval_to(self, other: i16) -> i128 { i128(other) - i128(self) }
}

i32 is Integer, HasIntervals {
  spec fn number(self) -> Int { self }
  fn interval_to(self, other: i32) -> i128 { i128(other) - i128(self) }
}

u8 is Integer, HasIntervals {
  spec fn number(self) -> Int { self }
  fn interval_to(self, other: u8) -> i128 { i128(other) - i128(self) }
}

u16 is Integer, HasIntervals {
  spec fn number(self) -> Int { self }
  fn interval_to(self, other: u16) -> i128 { i128(other) - i128(self) }
}

u32 is Integer, HasIntervals {
  spec fn number(self) -> Int { self }
  fn interval_to(self, other: u32) -> i128 { i128(other) - i128(self) }
}

u64 is Integer, HasIntervals {
  spec fn number(self) -> Int { self }
  fn interval_to(self, other: u64) -> i128 { i128(other) - i128(self) }
}
