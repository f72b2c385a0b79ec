wells,role,sample,concentration,dilution
A1:A2,standard,,1000,
B1:B2,standard,,500,
C1:C2,standard,,250,
D1:D2,standard,,125,
E1:E2,standard,,62.5,
F1:F2,standard,,31.25,
G1:G2,standard,,15.625,
H1:H2,blank,,,
A3:A4,control,QC high,,
B3:B4,control,QC low,,
C3:C4,unknown,mouse 1,,10
D3:D4,unknown,mouse 2,,10
E3:E4,unknown,mouse 3,,10
F3:F4,unknown,mouse 4,,10
G3:G4,unknown,mouse 5,,10
H3:H4,unknown,mouse 5,,100
A5:H12,empty,,,
