import ./printed

fn whole_text(filled: Filling) -> Text {
  drawing = draw(filled)
  drawing.levels + drawing.shell
}

fn drawn(betas: [F64], electrons: Size) -> List<Text> {
  whole_text(filling.fill(betas.map(filling.depth_of), electrons))
    .lines()[1..]
    .map(line => "{line}")
}

test "a half-filled level" {
  expect drawn([2.0, 1e-16, -1e-9, -2.0], 4) == [
    "  α - 2.000β     ────     lowest empty",
    "  α + 0.000β  ─↑──  ─↑──  partly filled",
    "  α + 2.000β     ─↑↓─     highest full",
    "  The electrons' energies add up to 4α + 4.000β.",
    "  Open shell, with 2 unpaired electrons.",
  ]
}

test "levels that nearly tie get the places that tell them apart" {
  expect drawn([1.00002, 1.0], 2) == [
    "  α + 1.00000β  ────  lowest empty",
    "  α + 1.00002β  ─↑↓─  highest full",
    "  The electrons' energies add up to 2α + 2.000β.",
    "  Closed shell, with a gap of 0.00002|β| to the lowest empty level.",
  ]
}

test "no gap is given where there's none" {
  expect drawn([1.0, -1.0], 0).last() == "  Every orbital is empty."
  expect drawn([1.0, -1.0], 4).last() == "  Every orbital is full."
}

test "there's an arrow for each electron, and a line for each orbital" (steps: List<u16>, n: u8) {
  var depths: List<Depth> = [0]
  for step in steps { depths.push(depths[depths.size - 1] - step) }
  electrons = Int(n) % (2 * depths.size + 1)
  text = whole_text(filling.fill(depths, electrons))
  expect text.count("↑") + text.count("↓") == electrons
  expect text.count(" ─") == depths.size

  energies = text.lines().filter(line => line.contains("─")).map(line => line.cut_text("β").0)
  expect Set.of(energies).size == energies.size
}

test "levels just over a millionth apart are told apart, wherever they fall" {
  lower = each(0, 499, 500, 501, -500, 999_999_500)
  lines = whole_text(filling.fill([lower + 1001, lower], 2)).lines()
  expect lines[1].cut_text("β").0 != lines[2].cut_text("β").0
  expect lines[1].ends_with("lowest empty") and lines[2].ends_with("highest full")
}

test "a closed shell's gap is never shown as 0, however narrow it is and wherever it falls" {
  gap = each(1001, 4999, 20_000, 499_000, 3_000_000, 2_000_000_000)
  middle = each(0, 5000, 50_000, 500_000, -500_000, 231_500_000)
  shown = printed.gap(whole_text(filling.fill([middle + gap - gap / 2, middle - gap / 2], 2)))
  wanted = F64(gap) / 1e9
  expect shown > 0.0 and (shown - wanted).abs() <= min(wanted, 0.0005)
}

test "a level with one pair and one single electron" {
  expect drawn([2.0, 1.0, 1.0], 5) == [
    "  α + 1.000β  ─↑↓─  ─↑──  partly filled",
    "  α + 2.000β     ─↑↓─",
    "  The electrons' energies add up to 5α + 7.000β.",
    "  Open shell, with 1 unpaired electron.",
  ]
}
