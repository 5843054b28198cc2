// How numbers are rounded for people.

pub const usual_places = 3

// The solver's errors are well below this many places.
pub const max_places = 7

pub type Places = Int where 0 <= it <= max_places

// Rounds twice, so that atoms which are alike stay alike when their value is just halfway, as
// 0.0625 is. Adding 0 turns -0 into 0.
pub fn rounded(x: F64, places: Places = usual_places) -> F64 {
  x.round_to(max_places).round_to(places) + 0.0
}

pub fn fixed(x: F64, places: Places = usual_places) -> Text { rounded(x, places).to_fixed(places) }

pub fn signed(x: F64) -> Text {
  if rounded(x) > 0.0 { "+{fixed(x)}" } else { fixed(x) }
}

expect [0.25, 1e-5, -0.25].map(signed) == ["+0.250", "0.000", "-0.250"]
expect fixed(0.0625 - 1e-12) == fixed(0.0625 + 1e-12)
expect fixed(-1e-5) == "0.000"
