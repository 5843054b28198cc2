#!/bin/sh
# Solves molecules far larger than a lesson needs.
set -eu

carbons() { echo "atoms $(yes C | head -n "$1" | tr '\n' ' ')"; }

# A long chain settles into alternating bonds, with two arrows in each of half its orbitals.
{ carbons 400; echo "bonds $(seq -s - 1 400)"; } | "$PROGRAM" > chain
grep -q '^Settled' chain
test "$(grep -o '↑↓' chain | wc -l)" -eq 200
grep -q 'C199-C200  *0\.[78]' chain
grep -q 'C200-C201  *0\.[34]' chain

# A ring of 4n atoms still has two unpaired electrons when its levels are crowded.
{ carbons 600; echo "bonds $(seq -s - 1 600)-1"; } | "$PROGRAM" > ring
grep -q 'Open shell, with 2 unpaired electrons' ring
test "$(grep -c '0\.637  1\.402 Å' ring)" -eq 600

# Each of 100 rings in a row can flip over, and finding the symmetries mustn't try every combination.
rings=$(for at in $(seq 0 6 594); do
  echo "bonds $(seq -s - $((at + 1)) $((at + 6)))-$((at + 1))"
  if [ "$at" -gt 0 ]; then echo "bonds $((at - 2))-$((at + 1))"; fi
done)
{ carbons 600; echo "$rings"; } | "$PROGRAM" --plain > rings
grep -q '600 atoms, 699 bonds' rings
test "$(grep -o '↑↓' rings | wc -l)" -eq 300

# A branching molecule with one ring has a level that's repeated hundreds of times, and rounding
# errors among those mustn't stop the solver.
branches=$(for at in $(seq 2 376); do echo "bonds $((at / 2))-$at"; done)
{ carbons 376; echo "$branches"; echo "bonds 265-261"; } | "$PROGRAM" --plain > branches
grep -q 'Resonance energy' branches

# Its highest occupied level is that one, and the shares still come out with a row for each atom.
{ carbons 376; echo "$branches"; echo "bonds 265-261"; } | "$PROGRAM" --plain --frontier > shares
head -n "$(wc -l < branches)" shares | cmp - branches
test "$(sed -n '/^Largest share/,$p' shares | grep -c ' C[0-9]*  *0\.00[0-9]$')" -eq 376

# One ring has no limit, and nor has its row in the table.
{ carbons 602; echo "bonds $(seq -s - 1 602)-1"; } | "$PROGRAM" --plain --rings 602 > rim
grep -q ' 602  +0.003  not aromatic  C1-C2-.*-C601-C602$' rim

# Buckminsterfullerene's rings take under 10 seconds, however it's numbered.
ball="1-2 2-4 3-4 1-5 3-5 1-6 6-7 6-9 8-9 7-10 8-10 2-11 7-12 11-12 11-14 13-14 12-15 13-15
  8-16 16-17 16-18 18-19 17-20 19-20 13-21 21-22 21-23 23-24 22-25 24-25 3-26 26-27 26-28
  27-29 28-30 29-30 4-31 14-32 31-32 22-33 32-33 27-34 31-34 33-35 34-35 5-36 9-37 36-37
  17-38 37-38 28-39 36-39 38-40 39-40 10-41 15-42 41-42 18-43 41-43 23-44 42-44 43-45
  44-45 19-46 24-47 45-48 46-48 47-48 47-49 46-50 49-50 25-51 29-52 35-53 51-53 52-53
  49-54 51-54 52-55 54-55 20-56 30-57 40-58 56-58 57-58 50-59 56-59 55-60 57-60 59-60"
for stride in 1 7 23; do
  bonds=$(for bond in $ball; do
    echo "bonds $((${bond%-*} * stride % 61))-$((${bond#*-} * stride % 61))"
  done)
  { carbons 60; echo "$bonds"; } | timeout 10 "$PROGRAM" --rings 6 > ball
  grep -q 'Resonance energy +1.643' ball
  test "$(grep -c '5  +0.008  not aromatic' ball)" -eq 12
  test "$(grep -c '6  +0.077  aromatic' ball)" -eq 20
done

# Its highest occupied level has five orbitals, which together favor no atom.
{ carbons 60; echo "$bonds"; } | "$PROGRAM" --frontier > ball
grep -q '^Largest share of the highest occupied orbital: all alike$' ball
test "$(grep -c '^     1  C[0-9]*  *0\.017$' ball)" -eq 60
test "$(tail -n 1 ball)" = '  That level has 5 orbitals of equal energy, so each share is their mean.'
