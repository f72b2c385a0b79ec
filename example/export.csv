Protocol,IL-6 ELISA
Wavelength,450 nm

,1,2,3,4,5,6,7,8,9,10,11,12
A,2.361,2.343,2.116,2.133,0.038,0.037,0.037,0.038,0.038,0.038,0.039,0.040
B,1.821,1.805,0.329,0.324,0.038,0.038,0.037,0.037,0.037,0.038,0.038,0.038
C,1.235,1.188,0.966,0.970,0.037,0.038,0.037,0.037,0.038,0.039,0.038,0.038
D,0.731,0.716,0.077,0.078,0.037,0.038,0.037,0.037,0.037,0.039,0.037,0.039
E,0.400,0.403,0.543,0.830,0.038,0.039,0.039,0.038,0.040,0.036,0.038,0.035
F,0.225,0.227,2.538,2.560,0.038,0.039,0.037,0.038,0.036,0.040,0.038,0.038
G,0.133,0.130,OVRFLW,OVRFLW,0.038,0.038,0.039,0.038,0.038,0.038,0.039,0.038
H,0.047,0.049,2.020,2.041,0.038,0.037,0.039,0.038,0.038,0.039,0.039,0.038
