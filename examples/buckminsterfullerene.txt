# A ball of 12 five-membered rings and 20 six-membered ones. Try --rings 6.
name Buckminsterfullerene
atoms C C C C C C C C C C C C C C C C C C C C C C C C C C C C C C
atoms C C C C C C C C C C C C C C C C C C C C C C C C C C C C C C
bonds 1-2 2-4 3-4 1-5 3-5 1-6 6-7 6-9 8-9 7-10 8-10 2-11 7-12 11-12 11-14 13-14 12-15
bonds 13-15 8-16 16-17 16-18 18-19 17-20 19-20 13-21 21-22 21-23 23-24 22-25 24-25 3-26
bonds 26-27 26-28 27-29 28-30 29-30 4-31 14-32 31-32 22-33 32-33 27-34 31-34 33-35 34-35
bonds 5-36 9-37 36-37 17-38 37-38 28-39 36-39 38-40 39-40 10-41 15-42 41-42 18-43 41-43
bonds 23-44 42-44 43-45 44-45 19-46 24-47 45-48 46-48 47-48 47-49 46-50 49-50 25-51 29-52
bonds 35-53 51-53 52-53 49-54 51-54 52-55 54-55 20-56 30-57 40-58 56-58 57-58 50-59 56-59
bonds 55-60 57-60 59-60
