2 of 3 variants are absent from captivity.
5 animals, compared at the 7 of 8 positions known in every sample. Animals also differ at 1 of those left out.
Joining every variant takes 3 changes with 1 inferred intermediate, and 4 without.

Site     Animals  Variants  Not in captivity  Only here
South          2         2                 2          2
North          2         1                 0          0
Captive        1         1           captive          -

Variants
  V1: 3 animals
    North: n1, n2
    Captive: z1
  V2: 1 animal, absent from captivity
    South: s2
  V3: 1 animal, absent from captivity
    South: s1

Links
  V1 to i1: 1 change (A1C)
  V2 to i1: 1 change (A3C)
  V3 to i1: 1 change (C2A)
