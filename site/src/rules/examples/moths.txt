Things in the Piano
Title: Moths at the lamp

Object  From    To      Distance
Paper   C3.1    D3.3    60 cm
Paper   F3.1    G3.3    52 cm
Paper   A3.1    A3.3    46 cm
Rubber  C4.1    C4.3    39 cm
Rubber  D4.1    D4.3    24 cm
Paper   E4.1    F4.3    34 cm
Rubber  G4.1    G4.3    32 cm
Paper   A4.1    B4.3    30 cm
Rubber  C5.1    C5.3    30 cm

Tempo: 84
Step 1: D3
Step 2: A3
Step 3: F4
Step 4: G4
Step 6: E4
Step 7: C4
Step 8: D4
Step 9: F3
Step 10: C4
Step 11: A4
Step 12: C5
Step 13: C3
Step 14: G4
Step 15: E4
Step 16: D4
