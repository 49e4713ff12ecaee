5 animals, compared at the 7 of 8 positions known in every sample. Animals also differ at 1 of those left out.

Variants
  V1: 3 animals
    North: n1, n2
    Captive: z1
  V2: 1 animal
    South: s2
  V3: 1 animal
    South: s1
