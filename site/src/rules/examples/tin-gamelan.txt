Things in the Piano
Title: Tin gamelan

Object  From    To      Distance
Bolt    C3.1    C#3.3   80 cm
Rubber  D3.1    D3.3    44 cm
Paper   E3.1    F3.3    58 cm
Rubber  E3.1    E3.3    98 cm
Bolt    G3.1    G3.3    56 cm
Rubber  A3.1    A3.2    48 cm
Bolt    A3.3    A#3.3   26 cm
Bolt    C4.1    C4.3    42 cm
Rubber  D4.1    D#4.3   28 cm
Rubber  E4.1    E4.2    34 cm
Bolt    E4.3    F4.2    26 cm
Bolt    G4.1    G4.3    30 cm
Paper   A4.3    B4.3    32 cm
Rubber  C5.1    C5.3    22 cm
