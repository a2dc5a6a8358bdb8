import ./triggers { Collisions }

// The count that a reader would work out from a percentage, to the nearest collision.
fn count_from(percentage: Str, collisions: Int) -> Int? {
  (whole, some(decimals)) = (try percentage.strip_suffix("%")).cut('.') else return none
  digits = try "{whole}{decimals}".to_int()
  digits.mul_div(collisions, 100 * 10.pow(decimals.size), :half_even)
}

test "a fraction has the digits to tell how many were missed" (collisions: Collisions, pick: u32) {
  for missed in [0, 1, Int(pick) % collisions, collisions - 1, collisions] {
    expect count_from(percent_text(missed, collisions), collisions) == missed
  }
}
