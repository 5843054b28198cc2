# Six electrons just fill the bonding levels. Try --charge -2.
name Benzene
atoms C C C C C C
bonds 1-2-3-4-5-6-1
