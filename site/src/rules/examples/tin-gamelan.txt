Things in the Piano
Title: Tin gamelan

Object  From    To      Distance
Bolt    C3.1    C#3.3   80 cm
Rubber  D3.1    D3.3    44 cm
Paper   E3.1    F3.3    58 cm
Rubber  E3.1    E3.3    98 cm
Bolt    G3.1    G3.3    55 cm
Rubber  A3.1    A3.2    48 cm
Bolt    A3.3    A#3.3   26 cm
Bolt    C4.1    C4.3    42 cm
Rubber  D4.1    D#4.3   28 cm
Rubber  E4.1    E4.2    34 cm
Bolt    E4.3    F4.2    26 cm
Bolt    G4.1    G4.3    46 cm
Paper   A4.3    B4.3    32 cm
Rubber  C5.1    C5.3    22 cm

Tempo: 152
Step 1: C3 G4
Step 2: C5
Step 3: A3
Step 4: D3 C4
Step 5: E3 D4
Step 6: E4
Step 7: D3 C5
Step 8: G4
Step 9: G3 D4
Step 10: C5
Step 11: D3 E4
Step 12: C4
Step 13: E3 B4
Step 14: A3
Step 15: D4
Step 16: D#4 C5
