2 of 3 variants are absent from captivity.
5 animals, compared at the 7 of 8 positions known in every sample. Animals also differ at 1 of those left out.
Joining every variant takes 4 changes.

Site     Animals  Variants  Not in captivity  Only here
South          2         2                 2          2
North          2         1                 0          0
Captive        1         1           captive          -

Variants
  V1: 3 animals
    North: n1, n2
    Captive: z1
  V2: 1 animal, absent from captivity
    South: s2
  V3: 1 animal, absent from captivity
    South: s1

Links
  V1 to V2: 2 changes (A1C C3A)
  V1 to V3: 2 changes (A1C A2C)
  V2 to V3: 2 changes (A2C A3C)
