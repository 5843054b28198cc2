# Four electrons leave two unpaired. Try --charge 2.
name Cyclobutadiene
atoms C C C C
bonds 1-2-3-4-1
