# Notes

## Open questions about the spec
None.

## Rules that must always hold
1. Every set of levels, whether it's printed or only compared, holds exactly the electrons that the atoms and the charge supply, with at most two in an orbital.
2. Levels of equal energy are filled singly before any is paired, and no electron sits above an orbital that has room.
3. When a run says "settled", the charges and bond lengths that it prints agree with the orbitals that it prints.
4. Charges that keep oscillating are reported as unsettled, and no site is ranked.
5. Listing a molecule's atoms or bonds in another order only changes how its atoms, bonds and rings are written and ordered. It changes no figure, verdict, warning or remark, nor whether the run settles, nor the ranges of one that doesn't.
6. A mistake in the molecule is refused with a reason, and never solved as some other molecule.
7. A table of rings lists every ring within the size exactly once, and nothing that isn't a ring of the molecule.
8. Before rounding, no share of the highest occupied orbital is negative, and a table's shares add up to 1.
9. `--frontier` changes nothing else in a report, or its exit code.
10. The lines about a radical, a total with feedback, Hückel's rule and a mean of shares each appear exactly when their rule, below or in README.md, says.

## Other rules

### Input and options
- A `#` between two digits doesn't start a comment, so a triple bond written as `6#1` is refused.
- Each of Unicode's line breaks ends a line, including a carriage return alone, a vertical tab, a form feed and a word processor's line separator.
- A number that needs more than 64 bits makes any option wrong.
- `--rounds` has no effect with `--plain`.

### Levels and settling
- A partly filled level's electrons are spread evenly over its orbitals when charges and bond orders are worked out. The diagram shows whole electrons.
- The diagram adds decimal places when it needs them to tell two levels apart, or to reach the first digit of a closed shell's gap.
- A run that's still drifting when its rounds run out is unsettled, even if it doesn't oscillate. So is one that rounding errors alone keep oscillating, which is rare.
- An unsettled report shows only the range that each atom's charge moved in, even if only the bonds are drifting. It has no levels, bonds, ring stability, table of rings or shares.

### Sites and shares
- The tables of sites and of shares list every atom, and the largest share comes first. Atoms that tie to three places have the same rank, and are listed in the order of their numbers. The heading names the atoms of rank 1, or says "all alike" if that's every atom.
- With no π electrons, the section of shares is one line that says so.

### Rings
- A verdict is decided before rounding, and a ring's effect has the same threshold as the resonance energy.
- The energy for each π electron is worked out before any rounding, and is left out if there are no π electrons.
- Hückel's 4n + 2 rule is only mentioned for a ring with nothing attached and an even number of electrons, and not if every orbital is empty or every orbital is full. If the verdict is "not aromatic", the next line says that the rule gives the direction and not the size, for 4n as for 4n + 2.
- A ring is written from its lowest-numbered atom, toward the lower of that atom's two neighbors in it. Rows are ordered by size, and then by those numbers in turn.
- If no ring is within the size, a line says so in place of the table. If the rings aren't worked out, "Ring stability" only says that, and `--rings` adds nothing.
