// Draws the energy levels, with the highest on top.
import ./figures { Places }
import ./filling { Depth, Filling, Level, Occupancy }

const orbital_width = 6  // An orbital's picture, and the space after it.

table picture(electrons: Occupancy) -> Str {
  0 => "────"
  1 => "─↑──"
  2 => "─↑↓─"
}

// It's in two parts, so that a report can put a remark under the total.
pub data Drawing {
  levels: Text,  // The heading, a line for each level, and the electrons' total energy.
  shell: Text,   // The line that says whether the shell is open or closed.
}

pub fn draw(filled: Filling) -> Drawing {
  levels = filled.levels()
  places = places_to_tell_apart(levels.map(level => filled.depths[level.start]))
  widest = levels.map(level => level.size()).max() else 0

  var text = "Energy levels (β is negative, so lower is more stable)\n"
  for _, level in reverse levels {
    energy = energy_text("α", filled.depths[level.start], places)
    margin = " ".repeat((widest - level.size()) * orbital_width / 2)
    orbitals = filled.electrons_in(level).map(picture).join("  ")
    row = "  {energy}  {margin}{orbitals}{margin}  {remark(filled, level)}"
    text.add("{row.trim_end()}\n")
  }

  total = energy_text("{filled.electrons.sum()}α", filled.total_depth(), figures.usual_places)
  text.add("  The electrons' energies add up to {total}.\n")
  Drawing { levels: text, shell: "  {shell_summary(filled, places)}\n" }
}

// Two levels that printed alike would seem to break the rule about filling singly.
fn places_to_tell_apart(depths: [Depth]) -> Places {
  for places in figures.usual_places..figures.max_places {
    var shown = depths.map(depth => figures.rounded(filling.in_betas(depth), places))
    shown.dedup()
    if shown.size == depths.size { return places }
  }

  figures.max_places
}

// Enough to reach the gap's first digit, since two levels can round apart while it rounds to 0.
fn places_to_show(gap: Depth, at_least: Places) -> Places {
  for places in at_least..figures.max_places {
    if filling.in_betas(gap) * 10.0.powi(places) >= 1.0 { return places }
  }

  figures.max_places
}

fn energy_text(alphas: Str, depth: Depth, places: Places) -> Text {
  betas = figures.rounded(filling.in_betas(depth), places)
  "{alphas} {if betas < 0.0 { "-" } else { "+" }} {betas.abs().to_fixed(places)}β"
}

fn remark(filled: Filling, level: Level) -> Str {
  if filled.electrons_in(level).has(1) { return "partly filled" }
  if filled.electrons.find_last_where(count => count == 2) == level.end - 1 {
    return "highest full"
  }

  if filled.electrons.find(0) == level.start { return "lowest empty" }
  ""
}

fn shell_summary(filled: Filling, places: Places) -> Text {
  unpaired = filled.electrons.count(count => count == 1)
  if unpaired > 0 {
    return "Open shell, with {unpaired.with_noun("unpaired electron", "unpaired electrons")}."
  }

  first_empty = filled.electrons.find(0) else return "Every orbital is full."
  if first_empty == 0 { return "Every orbital is empty." }

  gap = filled.depths[first_empty - 1] - filled.depths[first_empty]
  shown = figures.fixed(filling.in_betas(gap), places_to_show(gap, places))
  "Closed shell, with a gap of {shown}|β| to the lowest empty level."
}
