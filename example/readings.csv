station,gravity
A1,4101.724
A2,4098.760
A3,4096.731
A4,4094.329
A5,4090.286
A6,4084.852
B1,4106.985
B2,4104.766
B3,4104.802
B4,4105.859
B5,4106.498
B6,4106.330
C1,4099.854
C2,4095.641
C3,4098.844
C4,4105.054
C5,4109.724
C6,4112.717
D1,4093.080
D2,4087.374
D3,4093.924
D4,4104.177
D5,4110.321
D6,4113.305
E1,4095.959
E2,4091.728
E3,4098.599
E4,4108.129
E5,4111.387
E6,4113.038
F1,4103.834
F2,4102.154
F3,4107.211
F4,4113.229
F5,4114.821
F6,4112.803
mill,4104.367
bridge,4111.691
