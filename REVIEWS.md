# Reviews

## 2027-01-09, at 51ed76d

**No bug found.**

### What was tried
- 65 real molecules at five charges. Where one of under 15 atoms settled, its charges and shares were compared with a separate, throwaway Python version. They differed only for six symmetric cases, such as pentalene, which that version doesn't keep symmetric.
- 20,000 random molecules, some built to be symmetric, with `--frontier` and `--rings`, half with `--plain`. None panicked, renumbering changed no report, and `--frontier` only added its section. The plain charges and shares matched the Python version.
- 1,000 random molecules' lists of rings, resonance energies and 4,720 rings' effects, against polynomials solved to 120 digits of working precision. All matched.
- 72,000 neutral hydrocarbons with no odd ring, whose charges must all be zero. Every one that settled said "all alike". Five didn't settle (see 3 below).
- Acenes, flakes, tubes, chains and branching molecules of up to 1,400 atoms, and tangles of 60. The slowest took 33 s, and no tangle took over 2 s.
- Odd text and options: byte-order marks, UTF-16, line endings, `#` in each kind of line, huge numbers, the same molecule twice, a file cut short or reached through a link, and a report piped back in.

### For the owner to decide
Each follows README.md or NOTES.md, so none counts as a bug, but each could mislead a class.

1. **A triple or cumulated bond gets a wrong answer, with no warning in the report.** Carbon dioxide (`atoms O C O`, `bonds 1-2-3`) is "Open shell, with 1 unpaired electron". Benzonitrile's C-N is 1.282 Å, against a real 1.16.
2. **Nor does the report warn that it assumes a flat, undistorted molecule.** Cyclooctatetraene is antiaromatic with two unpaired electrons, and pentalene's bonds don't alternate. Keeping the symmetry can also stop a run from settling: fluorocyclobutadiene (`atoms F C C C C`, `bonds 1-2-3-4-5-2`) still swings by ±0.5 after 100,000 rounds, while the Python version settles into a rectangle.
3. **Some calm molecules are called unsettled.** A chain of 100 carbons with charge 2 needs 1,065 rounds, and the default is 1,000. Three of the five hydrocarbons above also settle with more rounds, and one of those shows only ranges of 0.000 to 0.000. The other two keep oscillating, though their charges should be zero. One is 29 carbons with `bonds 1-2-3 2-4-5-6-7-9-8-6 8-10-11-12-13-10 13-14-17-24-25 12-15-16-23-27-28-29 9-18-19-20-22 14-21 24-26`, which swings by ±0.5.
4. **`--frontier` doesn't say when its shares are a mean.** The benzene anion's diagram draws one electron in one of two orbitals, and the section gives 0.167 for every atom under "the highest occupied orbital". No single real orbital of that level has those shares. This is NOTES.md's first open question.
5. **`--frontier` can lead with an atom that has no hydrogen to replace.** For phenol (`atoms O: C C C C C C`, `bonds 1-2-3-4-5-6-7-2`) it names C2, which carries the oxygen, at 0.310 against the para carbon's 0.308. Fluorobenzene does the same. The help warns that the shares can miss, but these are commoner in a lesson than its indole.
6. **Boron's place among the sites isn't explained to the user.** Borazine (`atoms B N: B N: B N:`, `bonds 1-2-3-4-5-6-1`) ranks its nitrogens first at +0.160, and its borons last at -0.160. Only NOTES.md says why.
7. **A file that's cut short may be another molecule.** Benzene without its last `-1` is solved as hexatriene. Only the heading's count of bonds, and the missing section on rings, give it away.
