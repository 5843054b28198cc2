#!/bin/sh
# Solves molecules far larger than a lesson needs.
set -eu

carbons() { echo "atoms $(yes C | head -n "$1" | tr '\n' ' ')"; }

# A long chain settles into alternating bonds, with two arrows in each of half its orbitals.
{ carbons 400; echo "bonds $(seq -s - 1 400)"; } | "$PROGRAM" > chain
grep -q '^Settled' chain
test "$(grep -o '↑↓' chain | wc -l)" -eq 200
grep -q 'C199-C200  *0\.[78]' chain
grep -q 'C200-C201  *0\.[34]' chain

# A ring of 4n atoms still has two unpaired electrons when its levels are crowded.
{ carbons 600; echo "bonds $(seq -s - 1 600)-1"; } | "$PROGRAM" > ring
grep -q 'Open shell, with 2 unpaired electrons' ring
test "$(grep -c '0\.637  1\.402 Å' ring)" -eq 600

# Each of 100 rings in a row can flip over, and finding the symmetries mustn't try every combination.
rings=$(for at in $(seq 0 6 594); do
  echo "bonds $(seq -s - $((at + 1)) $((at + 6)))-$((at + 1))"
  if [ "$at" -gt 0 ]; then echo "bonds $((at - 2))-$((at + 1))"; fi
done)
{ carbons 600; echo "$rings"; } | "$PROGRAM" --plain > rings
grep -q '600 atoms, 699 bonds' rings
test "$(grep -o '↑↓' rings | wc -l)" -eq 300

# A branching molecule with one ring has a level that's repeated hundreds of times, and rounding
# errors among those mustn't stop the solver.
branches=$(for at in $(seq 2 376); do echo "bonds $((at / 2))-$at"; done)
{ carbons 376; echo "$branches"; echo "bonds 265-261"; } | "$PROGRAM" --plain > branches
grep -q 'Resonance energy' branches

# Its highest occupied level is that one, and the shares still come out with a row for each atom.
{ carbons 376; echo "$branches"; echo "bonds 265-261"; } | "$PROGRAM" --plain --frontier > shares
head -n "$(wc -l < branches)" shares | cmp - branches
test "$(sed -n '/^Largest share/,$p' shares | grep -c ' C[0-9]*  *0\.00[0-9]$')" -eq 376

# One ring has no limit, and nor has its row in the table.
{ carbons 602; echo "bonds $(seq -s - 1 602)-1"; } | "$PROGRAM" --plain --rings 602 > rim
grep -q ' 602  +0.003  not aromatic  C1-C2-.*-C601-C602$' rim

# Buckminsterfullerene's rings take under 10 seconds, however it's numbered.
ball=$(sed -n 's/^bonds //p' "$(dirname "$0")/../examples/buckminsterfullerene.txt")
for stride in 1 7 23; do
  bonds=$(for bond in $ball; do
    echo "bonds $((${bond%-*} * stride % 61))-$((${bond#*-} * stride % 61))"
  done)
  { carbons 60; echo "$bonds"; } | timeout 10 "$PROGRAM" --rings 6 > ball
  grep -q 'Resonance energy +1.643' ball
  test "$(grep -c '5  +0.008  not aromatic' ball)" -eq 12
  test "$(grep -c '6  +0.077  aromatic' ball)" -eq 20
done

# Its highest occupied level has five orbitals, which together favor no atom.
{ carbons 60; echo "$bonds"; } | "$PROGRAM" --frontier > ball
grep -q '^Largest share of the highest occupied orbital: all alike$' ball
test "$(grep -c '^     1  C[0-9]*  *0\.017$' ball)" -eq 60
test "$(tail -n 1 ball)" = '  That level has 5 orbitals of equal energy, so each share is their mean.'
