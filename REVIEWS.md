# Reviews

## 2027-01-09, at 51ed76d

**No bug found.**

### What was tried
- 65 real molecules at five charges. Where one of under 15 atoms settled, its charges and shares were compared with a separate, throwaway Python version. They differed only for six symmetric cases, such as pentalene, which that version doesn't keep symmetric.
- 20,000 random molecules, some built to be symmetric, with `--frontier` and `--rings`, half with `--plain`. None panicked, renumbering changed no report, and `--frontier` only added its section. The plain charges and shares matched the Python version.
- 1,000 random molecules' lists of rings, resonance energies and 4,720 rings' effects, against polynomials solved to 120 digits of working precision. All matched.
- 72,000 neutral hydrocarbons with no odd ring, whose charges must all be zero. Every one that settled said "all alike". Five didn't settle (see 3 below).
- Acenes, flakes, tubes, chains and branching molecules of up to 1,400 atoms, and tangles of 60. The slowest took 33 s, and no tangle took over 2 s.
- Odd text and options: byte-order marks, UTF-16, line endings, `#` in each kind of line, huge numbers, the same molecule twice, a file cut short or reached through a link, and a report piped back in.

### For the owner to decide
Each follows README.md or NOTES.md, so none counts as a bug, but each could mislead a class.

1. **A triple or cumulated bond gets a wrong answer, with no warning in the report.** Carbon dioxide (`atoms O C O`, `bonds 1-2-3`) is "Open shell, with 1 unpaired electron". Benzonitrile's C-N is 1.282 Å, against a real 1.16.
2. **Nor does the report warn that it assumes a flat, undistorted molecule.** Cyclooctatetraene is antiaromatic with two unpaired electrons, and pentalene's bonds don't alternate. Keeping the symmetry can also stop a run from settling: fluorocyclobutadiene (`atoms F C C C C`, `bonds 1-2-3-4-5-2`) still swings by ±0.5 after 100,000 rounds, while the Python version settles into a rectangle.
3. **Some calm molecules are called unsettled.** A chain of 100 carbons with charge 2 needs 1,065 rounds, and the default is 1,000. Three of the five hydrocarbons above also settle with more rounds, and one of those shows only ranges of 0.000 to 0.000. The other two keep oscillating, though their charges should be zero. One is 29 carbons with `bonds 1-2-3 2-4-5-6-7-9-8-6 8-10-11-12-13-10 13-14-17-24-25 12-15-16-23-27-28-29 9-18-19-20-22 14-21 24-26`, which swings by ±0.5.
4. **`--frontier` doesn't say when its shares are a mean.** The benzene anion's diagram draws one electron in one of two orbitals, and the section gives 0.167 for every atom under "the highest occupied orbital". No single real orbital of that level has those shares. This is NOTES.md's first open question.
5. **`--frontier` can lead with an atom that has no hydrogen to replace.** For phenol (`atoms O: C C C C C C`, `bonds 1-2-3-4-5-6-7-2`) it names C2, which carries the oxygen, at 0.310 against the para carbon's 0.308. Fluorobenzene does the same. The help warns that the shares can miss, but these are commoner in a lesson than its indole.
6. **Boron's place among the sites isn't explained to the user.** Borazine (`atoms B N: B N: B N:`, `bonds 1-2-3-4-5-6-1`) ranks its nitrogens first at +0.160, and its borons last at -0.160. Only NOTES.md says why.
7. **A file that's cut short may be another molecule.** Benzene without its last `-1` is solved as hexatriene. Only the heading's count of bonds, and the missing section on rings, give it away.

## 2027-01-09, at 83cd2d4

**No bug found.** The review above only checked the charges of small molecules, so this one checked large ones.

### What was tried
- 3,000 polymers, macrocycles and branching molecules of about 30 to 250 atoms, with every kind of atom and with charges, under `--plain`. Their levels, charges, bond orders and shares matched a separate, throwaway solver.
- 2,000 more of about 20 to 120 atoms, with feedback and `--rounds 200`. For the 1,302 that settled, a matrix rebuilt from the printed charges and bond orders gave back the printed levels. Renumbering changed none of these 5,000 reports, settled or not.
- Every molecule of 2 or 3 atoms, and every skeleton of 4 to 7 with fewer kinds of atom, at every charge that's allowed: 42,565 in all. None panicked, renumbering changed no report, and no verdict was the opposite of Hückel's rule.
- 514 resonance energies and 425 rings' effects, in fused and linked rings of up to 60 atoms with other elements among the carbons, against exact polynomials. All matched.
- About 60 real dyes, ions, diradicals and inorganic rings, and 152 neutral and charged oligomers such as polythiophene. All settled but two (see 3 below).
- 3,000 neutral flakes of 4 to 30 benzene rings. All said "all alike", but for one diradical of 86 atoms that oscillates, as in 3 above.
- 600 molecules of about 250 to 900 atoms, for three rounds each, and 13 very symmetric ones of up to 1,534 under `--plain`. None panicked, and the slowest of the 13 took 31 s.
- A full disk, closed input and output, a folder or a pipe as the file, a file name that isn't UTF-8, repeated and misspelled options, chemists' ways to write a charge or a bond (`2-`, `1-2=3`), and control characters in a name. The edges of `--rounds`, and of the limit of 60 atoms.

### For the owner to decide
These are in addition to the seven above. Each follows README.md or NOTES.md, so none counts as a bug.

1. **The natural way to list some ions gives another species.** README.md lists phenol's oxygen as `O:`. With `charge -1`, that isn't phenoxide: `atoms O: C C C C C C`, `bonds 1-2-3-4-5-6-7-2` has 9 π electrons, and is an antiaromatic radical. Phenoxide needs `O`, which gives 8 and "aromatic". The anions of pyrrole and of a carboxylic acid go the same way, and so does pyridine with `charge 1`. The charge only adds or removes π electrons, and README.md's one hint of that is its line on pyridinium.
2. **The report doesn't say that its total energy can't be compared.** README.md says to use `--plain` for that, but the default report prints the sum with no warning, and the order can flip. A ring of 8 carbons has 8α + 9.310β against the chain's 10.082β, and with `--plain` it has 9.657β against 9.518β. The allyl cation and anion, both 2.828β in a textbook, have 3.710β and 0.910β.
3. **Two real, neutral molecules of four atoms never settle,** even in 100,000 rounds: oxyallyl (`atoms C C O C`, `bonds 1-2-3 2-4`) and azete (`atoms N C C C`, `bonds 1-2-3-4-1`). They're rightly reported as unsettled, but a teacher could well try azete after cyclobutadiene.
4. **Hückel's rule can seem to contradict the verdict above it.** Borazine, and a ring of 34 carbons, are "not aromatic" and then "4n + 2", with nothing to say why both hold. A ring with no electrons gets "0 π electrons is 4n".
