station,easting,northing,height
A1,413100,5632500,469.5
A2,413380,5632500,483.6
A3,413660,5632500,493.2
A4,413940,5632500,504.4
A5,414220,5632500,522.6
A6,414500,5632500,546.5
B1,413100,5632220,448.0
B2,413380,5632220,458.9
B3,413660,5632220,459.0
B4,413940,5632220,454.4
B5,414220,5632220,450.9
B6,414500,5632220,448.2
C1,413100,5631940,483.5
C2,413380,5631940,503.8
C3,413660,5631940,489.0
C4,413940,5631940,460.5
C5,414220,5631940,438.7
C6,414500,5631940,421.3
D1,413100,5631660,515.7
D2,413380,5631660,542.6
D3,413660,5631660,512.0
D4,413940,5631660,463.7
D5,414220,5631660,434.5
D6,414500,5631660,419.5
E1,413100,5631380,502.0
E2,413380,5631380,521.9
E3,413660,5631380,489.2
E4,413940,5631380,444.1
E5,414220,5631380,427.2
E6,414500,5631380,421.4
F1,413100,5631100,465.1
F2,413380,5631100,473.0
F3,413660,5631100,448.5
F4,413940,5631100,419.8
F5,414220,5631100,412.6
F6,414500,5631100,422.8
mill,412820,5631500,462.3
bridge,414780,5631260,428.1
