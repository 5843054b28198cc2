# The nitrogen's lone pair makes six electrons.
name Pyrrole
atoms N: C C C C
bonds 1-2-3-4-5-1
