# Benzene's atoms without the ring: the gap is smaller, and the bonds alternate.
name Hexatriene
atoms C C C C C C
bonds 1-2-3-4-5-6
