# The nitrogen brings one electron, and draws more from the ring.
name Pyridine
atoms N C C C C C
bonds 1-2-3-4-5-6-1
