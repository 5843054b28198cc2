# Aromatic as an anion. Try --charge 1.
name Cyclopentadienyl
atoms C C C C C
bonds 1-2-3-4-5-1
charge -1
