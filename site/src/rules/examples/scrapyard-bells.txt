Things in the Piano
Title: Scrapyard bells

Object  From    To      Distance
Bolt    C3.1    D3.3    97 cm
Bolt    D3.3    F3.2    62 cm
Paper   F3.1    G3.3    84 cm
Bolt    G3.1    A3.3    67 cm
Bolt    C4.1    D4.3    50 cm
Bolt    D4.3    E4.3    35 cm
Bolt    G4.1    A4.3    46 cm
Rubber  B4.1    C5.3    36 cm

Tempo: 66
Step 1: C3
Step 2: C5
Step 3: E4
Step 4: G4
Step 5: G3
Step 6: C5
Step 7: C4
Step 8: B4
Step 9: E3
Step 10: C5
Step 11: A4
Step 12: D4
Step 13: A3
Step 14: C5
Step 15: G4
Step 16: B4
