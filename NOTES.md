# Notes

## Open questions about the spec
- **What makes a site "electron-rich"?** We rank by net π charge, most negative first, and not by the count of π electrons. By count, any atom that brings a lone pair would come first, even pyrrole's nitrogen, which gives electrons away. Boron brings no electron, so it's ranked as if its charge were 1 higher, or it would come first while nearly empty.
- **Which parameters?** The spec names none. We use published ones, which README.md lists, and the user can't change them.
- **What else does an unsettled run print?** Only what is still moving. The levels and bonds of whichever round came last would look like an answer, so they're left out along with the ranking.

## Rules that must always hold
1. The electrons placed total exactly what the atoms and the charge supply.
2. No orbital holds more than two electrons.
3. Levels of equal energy are filled singly before any is paired, and no electron sits above an orbital that has room.
4. When a run says "settled", the charges and bond lengths that it prints agree with the orbitals that it prints.
5. Charges that keep oscillating are reported as unsettled, and no site is ranked.
6. Listing the same molecule's atoms in another order doesn't change its chemistry.
7. A mistake in the molecule is refused with a reason, and never solved as some other molecule.
