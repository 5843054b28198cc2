# The lone pair enriches the ortho and para sites.
name Aniline
atoms C C C C C C N:
bonds 1-2-3-4-5-6-1 1-7
