# The odd electron keeps hopping between two levels, so the charges never settle.
name A branched radical cation
atoms C C C C C C
bonds 1-2-3-4-5 2-6
charge 1
