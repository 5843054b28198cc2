# Notes

## Open questions about the spec
None.

## Rules that must always hold
1. The electrons placed total exactly what the atoms and the charge supply.
2. No orbital holds more than two electrons.
3. Levels of equal energy are filled singly before any is paired, and no electron sits above an orbital that has room.
4. When a run says "settled", the charges and bond lengths that it prints agree with the orbitals that it prints.
5. Charges that keep oscillating are reported as unsettled, and no site is ranked.
6. Listing the same molecule's atoms or bonds in another order doesn't change its chemistry, whether it settles, or the ranges of an unsettled run.
7. A mistake in the molecule is refused with a reason, and never solved as some other molecule.
8. A table of rings lists every ring within the size exactly once, and nothing that isn't a ring of the molecule.
9. Every set of levels that's compared holds exactly the molecule's electrons, at most two in an orbital.
10. Renumbering the atoms changes no resonance energy, ring's effect or verdict, only how the rings are written and ordered.
11. Before rounding, no share of the highest occupied orbital is negative, and a table's shares add up to 1.
12. `--frontier` changes nothing else in a report, or its exit code.
13. The lines about a radical, a total with feedback, Hückel's rule and a mean of shares each appear exactly when their rule below says, however the atoms are numbered.

## Other rules
- Sites are ranked by net π charge, most negative first, and not by their count of π electrons. Boron brings no electron, so it's ranked as if its charge were 1 higher.
- The parameters are the ones that README.md lists, and the user can't change them. A bond between two atoms that aren't carbon takes the product of their k.
- An unsettled report shows only the range that each atom's charge moved in, even if only the bonds are drifting. It has no levels, bonds, ring stability, table of rings or shares.
- A symmetric molecule never distorts: atoms and bonds that are alike by symmetry stay alike.
- A molecule that can't lie flat is solved as if it did, with no warning in the report.
- Each atom has one π orbital, so the second pair of π electrons in a triple bond, or in two double bonds on one atom, is left out. The report only warns if that leaves an odd count.
- An odd count of π electrons is solved as it's listed. Three lines straight after the report's first say that it's a radical and what to check, whether the report is plain, settled or unsettled.
- A molecule in separate pieces is refused, since the method would move electrons between them. It needn't contain carbon.
- A `#` between two digits doesn't start a comment, so a triple bond written as `6#1` is refused.
- Each of Unicode's line breaks ends a line, including a carriage return alone, a vertical tab, a form feed and a word processor's line separator.
- A charge is refused if it would leave fewer than no electrons, or more than two for each atom.
- A partly filled level's electrons are shared evenly among its orbitals when charges and bond orders are worked out. The diagram shows whole electrons.
- Orbitals are one level if each is within a millionth of β of the next. The diagram adds decimal places when it needs them to tell two levels apart, or to reach the first digit of a closed shell's gap.
- In a settled report with feedback, the line after the total energy says that it can't be compared, even if there are no π electrons.
- Sites that tie to three places share a rank, and are listed in the order of their atoms. Every atom is listed.
- `--frontier` ends the report with each atom's share of the highest orbital in the diagram that holds an electron, whether one or two. A share is the square of the atom's coefficient. The largest comes first, and ties are treated as they are among the sites. The heading names the atoms of rank 1, or says "all alike" if that's every atom. With no π electrons, the section is one line that says so.
- If the highest occupied level has several orbitals, a share is the mean over all of them, even empty ones, and the section ends with a line that counts them.
- The resonance energy is how much deeper the electrons lie in the plain levels than in the roots of the matching polynomial. A ring's effect is how much deeper they lie once the terms that go around that ring alone are put back. Both come from the plain method, and follow `--charge`.
- The energy for each π electron is worked out before any rounding, and is left out if there are no π electrons.
- With several rings and more than 60 atoms, "Ring stability" only says that it isn't worked out, and `--rings` adds nothing. A molecule with one ring or none has no limit.
- `--rings N` takes a whole number of at least 3, and lists each closed path through 3 to N atoms that repeats none. If there are none, or more than 100, it says so in place of the table.
- A ring is written from its lowest-numbered atom, toward the lower of that atom's two neighbors in it. Rows are ordered by size, and then by those numbers in turn.
- A resonance energy or a ring's effect within 0.05|β| of zero, before rounding, is called "not aromatic".
- Hückel's 4n + 2 rule is only mentioned for a ring with nothing attached and an even number of electrons, and not if every orbital is empty or every orbital is full. If the verdict is "not aromatic", the next line says that the rule gives the direction and not the size, for 4n as for 4n + 2.
- A run that's still drifting when its rounds run out is unsettled too, even if it doesn't oscillate. So is one that rounding errors alone keep oscillating, which is rare.
- `--rounds` has no effect with `--plain`.
- As with the other options, a number for `--rings` that needs more than 64 bits is a wrong option.
