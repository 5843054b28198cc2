# Electrons move from the seven-membered ring to the five-membered one.
name Azulene
atoms C C C C C C C C C C
bonds 1-2-3-4-5-6-7-8-9-10-1 4-10
