# Electrons in Flat Molecules

`huckel` solves the π electron levels of a flat molecule by the Hückel method, and repeats until the charges and bond lengths agree with the orbitals. It prints a level diagram, what the rings do for stability, the bond strengths and the most electron-rich sites.

    stet build -o tmp/huckel
    tmp/huckel examples/pyrrole.txt

```
Pyrrole: 5 atoms, 5 bonds, charge 0, 6 π electrons
Settled after 44 rounds.

Energy levels (β is negative, so lower is more stable)
  α - 1.726β  ────
  α - 1.101β  ────  lowest empty
  α + 0.698β  ─↑↓─  highest full
  α + 1.151β  ─↑↓─
  α + 2.348β  ─↑↓─
  The electrons' energies add up to 6α + 8.394β.
  With feedback, that sum can't be compared between molecules or charges: use --plain.
  Closed shell, with a gap of 1.800|β| to the lowest empty level.

Ring stability (plain Hückel, against the same bonds with no ring effect)
  Resonance energy +0.246|β|: the ring makes it more stable (aromatic).
  That is +0.041|β| for each π electron.
  Hückel's rule: 6 π electrons is 4n + 2.

Bond strengths (0 is a single bond, and 1 a double bond)
  bond   π order   length
  N1-C2    0.363  1.386 Å  ███████
  C2-C3    0.854  1.363 Å  █████████████████
  C3-C4    0.463  1.434 Å  █████████
  C4-C5    0.854  1.363 Å  █████████████████
  C5-N1    0.363  1.386 Å  ███████

Most electron-rich sites: C3, C4
  rank  atom  charge  π electrons
     1  C3    -0.071        1.071
     1  C4    -0.071        1.071
     3  C2    -0.027        1.027
     3  C5    -0.027        1.027
     5  N1    +0.197        1.803
```

More to try:

    tmp/huckel examples/cyclobutadiene.txt               # 4n electrons: two are unpaired
    tmp/huckel examples/cyclopentadienyl.txt --charge 1  # the same ring with another charge
    tmp/huckel examples/hexatriene.txt --plain           # the textbook's numbers, with no feedback
    tmp/huckel examples/unsettled.txt --rounds 5000      # charges that never settle
    printf 'atoms C C O\nbonds 1-2-3\ncharge -1\n' | tmp/huckel

The exit code is 0 for an answer, 1 for a mistake in the molecule, 2 for a wrong option or a file that can't be read or written, and 3 if the charges didn't settle.

## Which ring helps or hurts

`--rings N` lists every ring of at most N atoms, where N is at least 3. A ring is any closed path that repeats no atom, so azulene's rim counts.

    tmp/huckel examples/azulene.txt --rings 10

```
Ring stability (plain Hückel, against the same bonds with no ring effect)
  Resonance energy +0.151|β|: the rings make it more stable (aromatic).
  That is +0.015|β| for each π electron.

Each ring alone (in |β|; rings affect each other, so these needn't add up)
  size  effect  verdict       atoms
     5  +0.022  not aromatic  C1-C2-C3-C4-C10
     7  +0.008  not aromatic  C4-C5-C6-C7-C8-C9-C10
    10  +0.148  aromatic      C1-C2-C3-C4-C5-C6-C7-C8-C9-C10
```

To compare molecules of different sizes, use the energy for each π electron. If more than 100 rings qualify, the table gives way to a line that asks for a smaller N. With several rings and more than 60 atoms, neither section is worked out.

## Where the highest electrons sit

`--frontier` ends the report with each atom's share of the highest orbital that holds an electron. A share is the square of the atom's coefficient in that orbital, so the shares add up to 1 before they're rounded.

    tmp/huckel examples/pyrrole.txt --frontier

```
Largest share of the highest occupied orbital: C2, C5
  rank  atom  share
     1  C2    0.348
     1  C5    0.348
     3  C3    0.152
     3  C4    0.152
     5  N1    0.000
```

That shows why pyrrole reacts at C2, though C3 has the more negative charge, and why naphthalene reacts next to its shared bond, though its charges are all alike. **The shares are a guide to where a molecule reacts, and can miss:** with feedback they put indole's C2 first, though it reacts at C3.

The orbital is the one in the level diagram, so it follows `--plain` and `--charge`, and it may hold one electron or two. If its level has several orbitals, as benzene's does, no one of them is the highest, so a share is the mean over them all, even any that are empty, and the section ends with a line that says so. An unsettled report has no diagram, and so no shares.

## Listing a molecule

    name Pyrrole         # optional
    atoms N: C C C C     # numbered from 1
    bonds 1-2-3-4-5-1    # chains of atoms, with spaces between chains
    charge 0             # optional

List only the atoms that share π electrons, so no hydrogens, and list a double bond just once. `atoms` and `bonds` may take several lines. A colon marks an atom that brings a lone pair.

| Atom | As in | Electrons | Most bonds | h | k | Radius (Å) |
|-|-|-|-|-|-|-|
| `C` | benzene | 1 | 3 | 0 | 1 | 0.7585 |
| `B` | borole | 0 | 3 | -0.45 | 0.73 | 0.85 |
| `N` | pyridine | 1 | 2 | 0.51 | 1.02 | 0.6925 |
| `N:` | pyrrole, aniline | 2 | 3 | 1.37 | 0.89 | 0.6925 |
| `O` | a carbonyl | 1 | 1 | 0.97 | 1.06 | 0.6515 |
| `O:` | furan, phenol | 2 | 2 | 2.09 | 0.66 | 0.6515 |
| `S` | a thiocarbonyl | 1 | 1 | 0.46 | 0.81 | 1.03 |
| `S:` | thiophene | 2 | 2 | 1.11 | 0.69 | 1.03 |
| `F` | fluorobenzene | 2 | 1 | 2.71 | 0.52 | 0.64 |
| `Cl` | chlorobenzene | 2 | 1 | 1.48 | 0.62 | 0.99 |

**The charge only adds or removes π electrons,** and never a hydrogen ion. So an atom that loses a hydrogen ion loses its colon, and one that gains a hydrogen ion gains a colon:

| Ion | `atoms` | `bonds` | `charge` | π electrons |
|-|-|-|-|-|
| Phenoxide | `O C C C C C C` | `1-2-3-4-5-6-7-2` | `-1` | 8 |
| Pyrrole's anion | `N C C C C` | `1-2-3-4-5-1` | `-1` | 6 |
| A carboxylate | `O C O` | `1-2-3` | `-1` | 4 |
| Pyridinium | `N: C C C C C` | `1-2-3-4-5-6-1` | `1` | 6 |

Phenol's `O:` with `charge -1` is another species, a radical with 9 π electrons. Any odd count is solved as it's listed, with a warning after the report's first line. **A slip that leaves an even count, such as a nitrile's triple bond, gets no warning.**

## The method

- An atom with π charge q has the energy α + (h + 1.4 q)β.
- A bond of π order p is as long as its atoms' radii, less 0.18 p Å. Its entry in the matrix is β times both atoms' k, times exp(0.18 (p - 2/3) / 0.3106), so a shorter bond is stronger.
- `--plain` leaves q and p out of the matrix, and solves it once. Otherwise that's the starting point, and each round moves q and p part of the way to what the orbitals say. The run is settled when they agree within 10⁻⁹, and unsettled if they don't within 1,000 rounds, or `--rounds`.
- The atoms are solved in a standard order, so that even the rounding doesn't depend on how they were listed. Atoms and bonds that are alike by symmetry are kept exactly alike.
- The resonance energy is the topological one: how much deeper the electrons lie in the plain levels than in the reference levels. Those are the roots of the matching polynomial, which is the plain matrix's characteristic polynomial without the terms that go around any ring.
- A ring's effect is how much deeper they lie than in the reference levels, once the terms that go around that ring and no other are put back. Both figures always come from the plain method.

It's a teaching model, good for trends. To compare total energies, use `--plain`, since with feedback the sum leaves out the cost of squeezing bonds and counts the charges' effect twice. The report has a warning under every such sum.

The report doesn't warn of these, so keep them in mind:
- **Flatness is taken on trust.** Cyclooctatetraene is really a tub, but it's solved as a flat ring and called antiaromatic.
- **A triple bond's second pair of π electrons is left out,** since each atom has one π orbital. Benzonitrile's C-N bond comes out at 1.28 Å, where the real one is 1.16. The same goes for two double bonds on one atom, which only get the warning about a radical if they leave an odd count, as in carbon dioxide.
- **A symmetric molecule never distorts.** Cyclobutadiene stays a square with two unpaired electrons, though the real one is a rectangle.

There's no limit on the size of a molecule, but time grows with the cube of the atoms and memory with the square. A chain of 200 atoms settles in under a second, and one of 1,400 in about a minute. Buckminsterfullerene with `--rings 6` takes under a second, and a long table for a tangle of 60 atoms about five.

## What's proved, and what's tested

The proofs are about how the electrons are placed, and what the program does with its results. They start from the molecule as it was read, and say very little of what's drawn or printed. **No energy, charge, bond order or share is proved to be right.** Those are only tested, and so are reading the file, each kind of atom's numbers, and nearly all of the report's text.

**Proved** of the filling, for whatever energies the solver finds:
- There's one orbital for each atom, and the electrons placed total exactly what the atoms and the charge supply.
- No orbital holds more than two electrons, and there's always room for them all.
- Of two orbitals of equal energy, one is never paired while the other is empty. Energies are equal if they're within a millionth of β, or are joined by a chain of such energies.
- No electron is placed above a lower level that has room.

The energies are first rounded to billionths of β, and that step is only tested.

**Proved** of the molecule:
- It's accepted if all of these hold, and refused if any doesn't:
  - It has at least one atom, and is in one piece.
  - Each bond joins two different atoms that exist, and is listed just once.
  - No atom has more bonds than its kind allows.
  - Its charge leaves between no electrons and two for each atom.
- The solver is given the atoms, bonds and charge that were read, or the charge from `--charge`.
- A molecule that's refused gets no report.

**Proved** of settling:
- An unsettled run never ranks the sites or the shares.
- A run only counts as settled if its charges and bond orders are each within 10⁻⁹ of the ones that its matrix was built from. Its levels come from that same matrix. The program checks the agreement in every round, and what's proved is that no run gets past without it.
- Once a report is written, the exit code is 3 if the run was unsettled, and 0 otherwise.

It's only tested that the report says "Settled" just for a settled run, and shows that run's numbers. It's also only tested that ordinary molecules do settle, and that the oscillating ones in the tests don't.

**Proved** of the rings:
- The list behind a table has every ring within the size exactly once, and nothing else.
- Both sets of levels behind a resonance energy or a ring's effect hold exactly the molecule's electrons, at most two in an orbital. That each set has one orbital for each atom is checked on every run.

It's only tested that the size is the one given to `--rings`, and that a table is left out only when there are no rings, too many rings or too many atoms.

**Proved** of `--frontier`:
- The search for the highest occupied level finds the highest one that holds an electron, with all its orbitals and no others.
- There's a share for each atom, unless there are no π electrons, and no share is negative before it's rounded.
- Given the same results, the option only adds a blank line and its section to the end of the report. It adds nothing to an unsettled one.

It's only tested that the shares come from that level, that they add up to 1, that the section says when they're a mean, and that the option doesn't change the results themselves.

**Proved** of the warnings:
- Every report on an odd count of π electrons has the words "An odd count of π electrons".
- Every settled report with feedback has the words "that sum can't be compared".

The rest of their words, where they stand, and that other reports don't get them are only tested.

**Checked on every run:** that the solver's energies are finite and in order, and that it converged. If not, the program stops with no report.

**What the tests check:**
- The levels, charges, π electrons, bond orders, lengths, shares and ranks, as they're printed, against a separate, slow version on random molecules and on every kind of atom. That version takes its parameters from the table above, which the program's own table has to match. Nothing checks that table against the papers.
- The same numerics against textbook values, and the resonance energy against published ones.
- The resonance energy, its share for each electron, and each ring's effect and verdict, as they're printed, against a slow version that writes out every term of the determinant, on random molecules of up to 12 atoms. That renumbering the atoms changes none of them.
- Just when Hückel's rule is given, and when it's explained, against that slow version on random rings of up to 8 atoms, from empty to full, however they're numbered.
- The ranges in an unsettled report, against the slow version for up to 20 rounds, and in one whole report of 1,000.
- That the order of the atoms and bonds doesn't change the answer, and that symmetric molecules stay symmetric. That includes molecules whose atoms look alike from nearby, but aren't symmetric. Which atoms and bonds are symmetric is checked against a slow search.
