Things in the Piano
Title: Drums under the pedal

Object  From    To      Distance
Rubber  C3.1    C3.2    90 cm
Bolt    C3.3    C3.3    61 cm
Rubber  G3.1    G3.2    78 cm
Bolt    G3.3    G3.3    55 cm
Rubber  C4.1    C4.2    32 cm
Bolt    C4.3    C4.3    50 cm
Rubber  D4.1    D4.2    22 cm
Bolt    D4.3    D4.3    43 cm
Rubber  E4.1    E4.2    54 cm
Bolt    E4.3    E4.3    40 cm
Rubber  G4.1    G4.2    26 cm
Bolt    G4.3    G4.3    41 cm
Rubber  A4.1    A4.2    18 cm
Bolt    A4.3    A4.3    37 cm
Rubber  C5.1    C5.2    24 cm
Bolt    C5.3    C5.3    38 cm

Tempo: 176
Step 1: C3 G4
Step 2: D4
Step 3: C5
Step 4: C3 E4
Step 5: D4
Step 6: A4
Step 7: G3 G4
Step 8: D4
Step 9: C3 C5
Step 10: C4
Step 11: A4
Step 12: G3 E4
Step 13: C4
Step 14: G4
Step 15: G3 D4
Step 16: E4
