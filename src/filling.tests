fn placed(depths: List<Depth>, electrons: Size) -> Text {
  fill(depths, electrons).electrons.map(count => "{count}").join("")
}

const benzene: List<Depth> = [2, 1, 1, -1, -1, -2].map(x => x * depth_per_beta)

test "benzene's levels, from empty to full" {
  expect placed(benzene, 0) == "000000"
  expect placed(benzene, 1) == "100000"
  expect placed(benzene, 4) == "211000"
  expect placed(benzene, 5) == "221000"
  expect placed(benzene, 6) == "222000"
  expect placed(benzene, 8) == "222110"
  expect placed(benzene, 12) == "222222"
  expect fill(benzene, 6).levels().map(level => level.size()) == [1, 2, 2, 1]
}

test "the highest occupied level is the whole level, however few electrons it holds" {
  expect fill(benzene, 0).highest_occupied() is none
  expect fill(benzene, each(1..=2)).highest_occupied() == Level { start: 0, end: 1 }
  expect fill(benzene, each(3..=6)).highest_occupied() == Level { start: 1, end: 3 }
  expect fill(benzene, each(7..=10)).highest_occupied() == Level { start: 3, end: 5 }
  expect fill(benzene, each(11..=12)).highest_occupied() == Level { start: 5, end: 6 }
}

test "energies are equal up to a millionth of β, and a chain of them is one level" {
  expect placed([1000, 0], 2) == "11"
  expect placed([1001, 0], 2) == "20"
  expect placed([2000, 1000, 0], 3) == "111"
}

type FewDepths = Int where -2 <= it <= 2

test "matches placing the electrons one at a time" (
  first: FewDepths,
  rest: List<FewDepths>,
  n: u8,
) {
  depths = ([first] + rest).map(x => x * depth_per_beta).sorted().reversed()
  electrons = Int(n) % (2 * depths.size + 1)
  var model = List.filled(depths.size, 0)
  for _ in 0..electrons {
    with_room = List.filled_by(depths.size, at => at).filter(at => model[at] < 2)
    best = with_room.min_by(at => (-depths[at], model[at], at)) else panic("no room")
    model[best] += 1
  }

  expect placed(depths, electrons) == model.map(count => "{count}").join("")
}
