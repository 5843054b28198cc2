# Notes

## Open questions about the spec
- **What makes a site "electron-rich"?** We rank by net π charge, most negative first, and not by the count of π electrons. By count, any atom that brings a lone pair would come first, even pyrrole's nitrogen, which gives electrons away. Boron brings no electron, so it's ranked as if its charge were 1 higher, or it would come first while nearly empty.
- **Which parameters?** The spec names none. We use published ones, which README.md lists, and the user can't change them. They were written down without the papers at hand, so a chemist should check them. A bond between two atoms that aren't carbon takes the product of their k, which is our own estimate.
- **What else does an unsettled run print?** Only the range that each atom's charge moved in. The levels and bonds of whichever round came last would look like an answer, so they're left out along with the ranking.
- **May a symmetric molecule distort?** We say no: atoms and bonds that are alike by symmetry stay alike. So cyclobutadiene stays square with two unpaired electrons, as the spec's filling rule suggests, though the real one is a rectangle. Pentalene and very large rings don't get alternating bonds either.
- **Should a molecule that can't lie flat be refused?** We solve it with no warning. Tetrahedrane gets levels, and cyclooctatetraene, which is really a tub, is called antiaromatic with eight equal bonds.
- **Should triple bonds and two double bonds on one atom be modeled?** Each atom has one π orbital, so the second set of π electrons is left out with no warning. Benzonitrile's C-N bond comes out at 1.28 Å, where the real one is 1.16, and carbon dioxide listed as `O C O` is a radical.
- **Should a run that's only slow be called unsettled?** We say yes once its rounds run out. A chain of 100 carbons with charge 2 needs 1,065. If only the bonds are drifting, every range in the report has no width, since it shows only charges.
- **Should rounding be able to start an oscillation?** It can. A neutral hydrocarbon with no odd ring has no charges in exact arithmetic, but where two levels nearly tie, rounding errors can grow until it's reported as unsettled. That's rare: 1 in 12,000 random ones.

## Rules that must always hold
1. The electrons placed total exactly what the atoms and the charge supply.
2. No orbital holds more than two electrons.
3. Levels of equal energy are filled singly before any is paired, and no electron sits above an orbital that has room.
4. When a run says "settled", the charges and bond lengths that it prints agree with the orbitals that it prints.
5. Charges that keep oscillating are reported as unsettled, and no site is ranked.
6. Listing the same molecule's atoms or bonds in another order doesn't change its chemistry, whether it settles, or the ranges of an unsettled run.
7. A mistake in the molecule is refused with a reason, and never solved as some other molecule.

## Other rules
- A molecule in separate pieces is refused, since the method would move electrons between them. It needn't contain carbon.
- A `#` between two digits doesn't start a comment, so a triple bond written as `6#1` is refused.
- Each of Unicode's line breaks ends a line, including a carriage return alone, a vertical tab, a form feed and a word processor's line separator.
- A charge is refused if it would leave fewer than no electrons, or more than two for each atom.
- A partly filled level's electrons are shared evenly among its orbitals when charges and bond orders are worked out. The diagram shows whole electrons.
- Orbitals are one level if each is within a millionth of β of the next. The diagram adds decimal places when it needs them to tell two levels apart, or to reach the first digit of a closed shell's gap.
- Sites that tie to three places share a rank, and are listed in the order of their atoms. Every atom is listed.
- A resonance energy within 0.05|β| of zero is called "not aromatic". Hückel's 4n + 2 rule is only mentioned for a ring with nothing attached and an even number of electrons.
- A run that's still drifting when its rounds run out is unsettled too, even if it doesn't oscillate.
- `--rounds` has no effect with `--plain`.
