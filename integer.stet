// The types that have exact intervals. Callers can't add one, since the search relies on the
// integers being in the same order as the values.

pub trait Integer {
  // Wide enough for the distance between any two values.
  widened(self) -> i128
}

Int is Integer {
  fn widened(self) -> i128 { i128(self) }
}

i8 is Integer {
  fn widened(self) -> i128 { i128(self) }
}

i16 is Integer {
  fn widened(self) -> i128 { i128(self) }
}

i32 is Integer {
  fn widened(self) -> i128 { i128(self) }
}

u8 is Integer {
  fn widened(self) -> i128 { i128(self) }
}

u16 is Integer {
  fn widened(self) -> i128 { i128(self) }
}

u32 is Integer {
  fn widened(self) -> i128 { i128(self) }
}

u64 is Integer {
  fn widened(self) -> i128 { i128(self) }
}
