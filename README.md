# Electrons in Flat Molecules

`huckel` is a command for chemistry teachers who want to show why some rings of atoms, such as benzene's, are unusually stable, and why others aren't. You list a flat molecule's atoms, bonds and charge. It prints a diagram of the energy levels, what the rings do for stability, the strength of each bond and the most electron-rich sites.

It uses the Hückel method, a simple model of the π electrons, which are the ones that a flat molecule shares along its bonds. You need three terms to read its reports:
- **α** is the energy of a π electron that stays on one carbon atom.
- **β** is the change in that energy when the electron is shared along one bond between carbons. It's negative, so a level at α + 2β is lower, and more stable, than one at α. Differences in energy are given in units of its size, |β|.
- **Feedback** means that the charges and bond lengths that come out of the model are put back into it. A positive atom holds its electrons more tightly, and a shorter bond shares them more strongly. The program solves the model in rounds until these stop changing, and the run has then *settled*. With `--plain` there's no feedback, and you get the textbook's numbers.

## Running it

A molecule is a few lines of text. This is examples/pyrrole.txt, a ring of one nitrogen and four carbons:

```
# The nitrogen's lone pair makes six electrons.
name Pyrrole
atoms N: C C C C
bonds 1-2-3-4-5-1
```

Build the program in the project's top folder, and give it that file:

    stet build -o tmp/huckel
    tmp/huckel examples/pyrrole.txt

It prints this report:

```
Pyrrole: 5 atoms, 5 bonds, charge 0, 6 π electrons
Settled after 44 rounds.

Energy levels (β is negative, so lower is more stable)
  α - 1.726β  ────
  α - 1.101β  ────  lowest empty
  α + 0.698β  ─↑↓─  highest full
  α + 1.151β  ─↑↓─
  α + 2.348β  ─↑↓─
  The electrons' energies add up to 6α + 8.394β.
  With feedback, that sum can't be compared between molecules or charges: use --plain.
  Closed shell, with a gap of 1.800|β| to the lowest empty level.

Ring stability (plain Hückel, against the same bonds with no ring effect)
  Resonance energy +0.246|β|: the ring makes it more stable (aromatic).
  That is +0.041|β| for each π electron.
  Hückel's rule: 6 π electrons is 4n + 2.

Bond strengths (0 is a single bond, and 1 a double bond)
  bond   π order   length
  N1-C2    0.363  1.386 Å  ███████
  C2-C3    0.854  1.363 Å  █████████████████
  C3-C4    0.463  1.434 Å  █████████
  C4-C5    0.854  1.363 Å  █████████████████
  C5-N1    0.363  1.386 Å  ███████

Most electron-rich sites: C3, C4
  rank  atom  charge  π electrons
     1  C3    -0.071        1.071
     1  C4    -0.071        1.071
     3  C2    -0.027        1.027
     3  C5    -0.027        1.027
     5  N1    +0.197        1.803
```

**The resonance energy says what the ring is worth.** It's how much more stable the electrons are than they would be with the same bonds if they couldn't go all the way around. The molecule is called aromatic if it gains at least 0.05|β|, antiaromatic if it loses at least that much, and otherwise not aromatic. To compare molecules of different sizes, use the energy for each π electron. Hückel's rule predicts that a ring gains with 4n + 2 π electrons (2, 6, 10 and so on), and loses with 4n.

**The sites are ranked by their π charge, most negative first, but boron is ranked as if its charge were 1 higher.** A charge is the electrons that an atom brought, less those that it holds. Boron brings none, so its charge is never positive, however empty its orbital is. Adding 1 measures it against the one electron that a carbon brings. That's why borazine's nitrogens come first at +0.160, holding 1.840 electrons each, and its borons come last at -0.160, holding only 0.160.

Here are some more to try. The last one reads its molecule from standard input.

    tmp/huckel examples/cyclobutadiene.txt               # 4n electrons: two are unpaired
    tmp/huckel examples/cyclopentadienyl.txt --charge 1  # the same ring with another charge
    tmp/huckel examples/hexatriene.txt --plain           # the textbook's numbers, with no feedback
    tmp/huckel examples/unsettled.txt --rounds 5000      # charges that never settle
    printf 'atoms C C O\nbonds 1-2-3\ncharge -1\n' | tmp/huckel

The exit code is 0 for an answer, 1 for a mistake in the molecule, 2 for a wrong option or a file that can't be read or written, and 3 if the charges didn't settle.

## Listing a molecule

A listing has four kinds of line, in any order, and `#` starts a comment.

    name Pyrrole         # optional
    atoms N: C C C C     # numbered from 1
    bonds 1-2-3-4-5-1    # chains of atoms, with spaces between chains
    charge 0             # optional, and --charge overrides it

List only the atoms that share π electrons, so no hydrogens, and list a double bond just once. `atoms` and `bonds` may take several lines. A colon marks an atom that brings a lone pair. In this table, h sets an atom's own energy and k the strength of its bonds, as [The method](#the-method) explains. The user can't change them.

| Atom | As in | Electrons | Most bonds | h | k | Radius (Å) |
|-|-|-|-|-|-|-|
| `C` | benzene | 1 | 3 | 0 | 1 | 0.7585 |
| `B` | borole | 0 | 3 | -0.45 | 0.73 | 0.85 |
| `N` | pyridine | 1 | 2 | 0.51 | 1.02 | 0.6925 |
| `N:` | pyrrole, aniline | 2 | 3 | 1.37 | 0.89 | 0.6925 |
| `O` | a carbonyl | 1 | 1 | 0.97 | 1.06 | 0.6515 |
| `O:` | furan, phenol | 2 | 2 | 2.09 | 0.66 | 0.6515 |
| `S` | a thiocarbonyl | 1 | 1 | 0.46 | 0.81 | 1.03 |
| `S:` | thiophene | 2 | 2 | 1.11 | 0.69 | 1.03 |
| `F` | fluorobenzene | 2 | 1 | 2.71 | 0.52 | 0.64 |
| `Cl` | chlorobenzene | 2 | 1 | 1.48 | 0.62 | 0.99 |

**The charge only adds or removes π electrons,** and never a hydrogen ion. So an atom that loses a hydrogen ion loses its colon, and one that gains a hydrogen ion gains a colon:

| Ion | `atoms` | `bonds` | `charge` | π electrons |
|-|-|-|-|-|
| Phenoxide | `O C C C C C C` | `1-2-3-4-5-6-7-2` | `-1` | 8 |
| Pyrrole's anion | `N C C C C` | `1-2-3-4-5-1` | `-1` | 6 |
| A carboxylate | `O C O` | `1-2-3` | `-1` | 4 |
| Pyridinium | `N: C C C C C` | `1-2-3-4-5-6-1` | `1` | 6 |

Phenol's `O:` with `charge -1` is another species, a radical with 9 π electrons. Any odd count is solved as it's listed, with a warning after the report's first line. **A slip that leaves an even count, such as a nitrile's triple bond, gets no warning.**

A molecule is accepted if it meets all of these conditions, and is refused with a reason if it doesn't:
- It has at least one atom, and is in one piece.
- Each bond joins two different atoms that exist, and is listed just once.
- No atom has more bonds than its kind allows.
- Its charge leaves between no electrons and two for each atom.

## Which ring helps or hurts

`--rings N` lists every ring of at most N atoms, where N is at least 3. A ring is any closed path that repeats no atom, so azulene's rim counts.

    tmp/huckel examples/azulene.txt --rings 10

```
Ring stability (plain Hückel, against the same bonds with no ring effect)
  Resonance energy +0.151|β|: the rings make it more stable (aromatic).
  That is +0.015|β| for each π electron.

Each ring alone (in |β|; rings affect each other, so these needn't add up)
  size  effect  verdict       atoms
     5  +0.022  not aromatic  C1-C2-C3-C4-C10
     7  +0.008  not aromatic  C4-C5-C6-C7-C8-C9-C10
    10  +0.148  aromatic      C1-C2-C3-C4-C5-C6-C7-C8-C9-C10
```

A ring's effect is what the electrons would gain if they could go around that ring and no other. If more than 100 rings qualify, the table gives way to a line that asks for a smaller N. With several rings and more than 60 atoms, neither section is worked out.

## Where the highest electrons sit

`--frontier` ends the report with each atom's share of the highest orbital that holds an electron. A share is the square of the atom's coefficient in that orbital, so the shares add up to 1 before they're rounded.

    tmp/huckel examples/pyrrole.txt --frontier

```
Largest share of the highest occupied orbital: C2, C5
  rank  atom  share
     1  C2    0.348
     1  C5    0.348
     3  C3    0.152
     3  C4    0.152
     5  N1    0.000
```

That shows why pyrrole reacts at C2, though C3 has the more negative charge, and why naphthalene reacts next to its shared bond, though its charges are all alike. **The shares are a guide to where a molecule reacts, and can miss:** with feedback they put indole's C2 first, though it reacts at C3.

The orbital is the one in the level diagram, so it follows `--plain` and `--charge`, and it may hold one electron or two. If its level has several orbitals, as benzene's does, no one of them is the highest, so a share is the mean over them all, even any that are empty, and the section ends with a line that says so. An unsettled report has no diagram, and so no shares.

## What to keep in mind

It's a teaching model, good for trends. To compare total energies, use `--plain`, since with feedback the sum leaves out the cost of squeezing bonds and counts the charges' effect twice. The report has a warning under every such sum.

The report doesn't warn of these:
- **Flatness is taken on trust.** Cyclooctatetraene is really a tub, but it's solved as a flat ring and called antiaromatic.
- **A triple bond's second pair of π electrons is left out,** since each atom has one π orbital. Benzonitrile's C-N bond comes out at 1.28 Å, where the real one is 1.16. The same goes for two double bonds on one atom, which only get the warning about a radical if they leave an odd count, as in carbon dioxide.
- **A symmetric molecule never distorts.** Cyclobutadiene stays a square with two unpaired electrons, though the real one is a rectangle.
- **A few molecules have more than one settled answer, and the report shows just one.** It's the one that the rounds reach from the plain method. For `atoms C C C C C C C C` with `bonds 1-2-3-4-5-6-7-8-2 5-8`, the report puts the small ring's double bonds at C5-C6 and C7-C8. A second answer, which agrees with its own orbitals just as well, has them the other way, at C6-C7 and C5-C8.

There's no limit on the size of a molecule, but time grows with the cube of the atoms and memory with the square. A chain of 200 atoms settles in under a second, and one of 1,400 in about a minute. Buckminsterfullerene with `--rings 6` takes under a second, and a long table for a tangle of 60 atoms about five.

## The method

The model is a matrix, with an entry for each atom and each bond, and its solutions are the orbitals.

- An atom with π charge q has the energy α + (h + 1.4 q)β.
- A bond of π order p is as long as its atoms' radii, less 0.18 p Å. Its entry in the matrix is β times both atoms' k, times exp(0.18 (p - 2/3) / 0.3106), so a shorter bond is stronger.
- `--plain` leaves q and p out of the matrix, and solves it once. Otherwise that's the starting point, and each round moves q and p part of the way to what the orbitals say. The run is settled when they agree within 10⁻⁹, and unsettled if they don't within 1,000 rounds, or `--rounds`.
- The atoms are solved in a standard order, so that even the rounding doesn't depend on how they were listed. Atoms and bonds that are alike by symmetry are kept exactly alike.
- The resonance energy is the topological one: how much deeper the electrons lie in the plain levels than in the reference levels. Those are the roots of the matching polynomial, which is the plain matrix's characteristic polynomial without the terms that go around any ring.
- A ring's effect is how much deeper they lie than in the reference levels, once the terms that go around that ring and no other are put back. Both figures always come from the plain method, and follow `--charge`.

## What's proved, and what's only tested

A proof covers every input, while a test covers only those that it tries. In short, the rules for placing electrons are proved, and so are a few about what a report holds. **No energy, charge, bond order or share is proved to be right.**

### Proved
The proofs start from the molecule as it was read, and hold for whatever energies the solver finds.

- A molecule is accepted just when it meets the four conditions under [Listing a molecule](#listing-a-molecule), and one that's refused gets no report. The solver is given the atoms, bonds and charge that were read, or the charge from `--charge`.
- There's one orbital for each atom. The electrons placed total exactly what the atoms and the charge supply, and no orbital holds more than two. The levels behind a resonance energy or a ring's effect keep to that total and that limit too.
- No electron is placed above a lower level that has room. Of two orbitals of equal energy, one is never paired while the other is empty. Energies are equal if they're within a millionth of β, or are joined by a chain of such energies.
- A run only counts as settled if its charges and bond orders are each within 10⁻⁹ of the ones that its matrix was built from, and its levels come from that same matrix. The program checks the agreement in every round, and what's proved is that no run gets past without it.
- An unsettled run never ranks the sites or the shares. Once a report is written, the exit code is 3 if the run was unsettled, and 0 otherwise.
- The list behind a table of rings has every ring within the size exactly once, and nothing else.
- The level that's chosen for `--frontier` is the highest one that holds an electron, with all its orbitals and no others. There's a share for each atom, unless there are no π electrons, and no share is negative before it's rounded.
- Given the same results, `--frontier` only adds a blank line and its section to the end of a report, and adds nothing to an unsettled one.
- Every report on an odd count of π electrons has the words "An odd count of π electrons", and every settled report with feedback has the words "that sum can't be compared".

### Checked on every run
The program stops with no report unless the solver converged, its energies are finite and in order, and each set of levels behind a resonance energy or a ring's effect has one orbital for each atom.

### Only tested
Everything else is only tested.

- The printed levels, charges, π electrons, bond orders, lengths, shares and ranks are compared with a separate, slow version, on random molecules and on every kind of atom. Some are compared with textbook values too. That's also what checks the rounding of energies to billionths of β before they're filled.
- The slow version takes each kind of atom's numbers from the table above, which the program's own table has to match. Nothing checks that table against the papers.
- The resonance energy, the energy for each electron, and each ring's effect and verdict are compared with a slow version that writes out every term of the determinant, on random molecules of up to 12 atoms. So is when Hückel's rule is given and explained, on random rings of up to 8. Some resonance energies are compared with published ones.
- Tests check that a table of rings uses the size given to `--rings`, and is left out only when there are no rings, too many rings or too many atoms.
- Tests check that the shares come from the chosen level, add up to 1 and say when they're a mean, and that `--frontier` doesn't change the results themselves.
- Tests check that ordinary molecules do settle, and that some oscillating ones don't. The ranges in an unsettled report are compared with the slow version for up to 20 rounds, and with one whole report of 1,000.
- Tests check that the order of the atoms and bonds doesn't change the answer, and that symmetric molecules stay symmetric. They include molecules whose atoms look alike from nearby, but aren't symmetric. Which atoms and bonds are symmetric is compared with a slow search.
- Reading the file is only tested, and so is nearly all of the report's text. That includes that it says "Settled" just for a settled run and shows that run's numbers, the rest of each warning's words, where a warning stands, and that other reports don't get one.

## Finding your way around the code

The command is src/main.stet, and each module in src/ begins by saying what it does. A module's tests are in the .tests file beside it. The tests of whole commands are in src/main.tests and src/command/, and the scripts in test/ run the built program. NOTES.md lists the rules that must always hold, and the small ones that this page leaves out. To check a change, run `stet prove --thorough` and then `stet test --thorough --scripts`.
