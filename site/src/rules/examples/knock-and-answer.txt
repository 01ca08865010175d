Things in the Piano
Title: Knock and answer

Object  From    To      Distance
Rubber  C3.1    C3.2    90 cm
Bolt    C3.3    C3.3    61 cm
Paper   E3.1    E3.3    58 cm
Rubber  G3.1    G3.2    78 cm
Bolt    G3.3    G3.3    55 cm
Paper   A3.1    A3.3    46 cm
Rubber  C4.1    C4.2    32 cm
Bolt    C4.3    C4.3    50 cm
Rubber  D4.1    D4.2    22 cm
Bolt    D4.3    D4.3    43 cm
Rubber  E4.1    E4.2    54 cm
Bolt    E4.3    E4.3    40 cm
Rubber  G4.1    G4.2    26 cm
Bolt    G4.3    G4.3    41 cm
Rubber  C5.1    C5.2    24 cm
Bolt    C5.3    C5.3    38 cm

Tempo: 144
Length: 48
Step 1: C3/90/soft
Step 2: G4/35/soft
Step 3: E4/55/soft
Step 4: G3/80/soft
Step 5: G4/35/soft
Step 6: D4/55/soft
Step 7: C4/75/soft
Step 9: C3/85/full
Step 10: G4/40/full
Step 11: E4/55/full
Step 12: G3/75/full
Step 14: D4/55/full
Step 15: A3/20/full C4/70/full
Step 17: C3/90/soft E3/15/full
Step 18: C5/35/soft
Step 19: G4/50/soft
Step 20: E3/25/full G3/80/soft
Step 21: C5/40/soft
Step 22: E4/60/soft
Step 23: E3/60/full D4/75/soft
Step 24: D4/45/soft
Step 25: C3/95/full E3/100/full
Step 26: C5/50/full
Step 27: G4/65/full
Step 28: G3/85/full
Step 30: E4/65/full
Step 31: A3/100/full D4/80/full
Step 33: C3/90/soft C5/80/full
Step 34: C4/45/soft
Step 35: G4/70/full
Step 36: G3/70/soft
Step 37: E4/60/full
Step 38: C4/35/soft
Step 39: G3/50/soft D4/50/full
Step 41: C3/60/full A3/20/full C4/45/full
Step 44: G4/30/soft
Step 46: G4/20/soft
Step 47: E3/15/full
Step 48: G3/40/soft
