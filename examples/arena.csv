bee,treatment,pattern,exit
P01,polarized,0,95
P01,polarized,150,254
P01,polarized,120,211
P01,polarized,30,131
P01,polarized,90,186
P02,polarized,120,184
P02,polarized,150,234
P02,polarized,90,348
P03,polarized,60,327
P03,polarized,120,218
P03,polarized,30,121
P03,polarized,0,237
P03,polarized,150,47
P04,polarized,30,280
P04,polarized,150,16
P04,polarized,120,14
P04,polarized,0,254
P05,polarized,60,111
P05,polarized,30,316
P05,polarized,90,349
P06,polarized,90,7
P06,polarized,0,274
P06,polarized,120,36
P06,polarized,30,145
P06,polarized,60,173
P07,polarized,0,265
P07,polarized,30,100
P07,polarized,60,334
P07,polarized,150,250
P08,polarized,150,41
P08,polarized,90,199
P08,polarized,60,158
P08,polarized,120,41
P09,polarized,30,295
P09,polarized,60,166
P09,polarized,120,212
P09,polarized,0,261
P09,polarized,90,31
P10,polarized,90,164
P10,polarized,150,223
P10,polarized,0,70
P10,polarized,30,110
P11,polarized,60,157
P11,polarized,120,232
P11,polarized,0,261
P12,polarized,0,280
P12,polarized,150,249
P12,polarized,90,16
P12,polarized,30,135
S01,polarized with sun,0,343
S01,polarized with sun,30,346
S01,polarized with sun,60,33
S01,polarized with sun,150,121
S01,polarized with sun,90,92
S02,polarized with sun,60,16
S02,polarized with sun,30,342
S02,polarized with sun,150,145
S03,polarized with sun,30,16
S03,polarized with sun,90,99
S03,polarized with sun,150,115
S04,polarized with sun,90,27
S04,polarized with sun,60,2
S04,polarized with sun,30,6
S04,polarized with sun,120,34
S05,polarized with sun,30,72
S05,polarized with sun,0,309
S05,polarized with sun,150,131
S06,polarized with sun,0,330
S06,polarized with sun,90,58
S06,polarized with sun,60,7
S06,polarized with sun,120,44
S06,polarized with sun,150,141
S07,polarized with sun,150,213
S07,polarized with sun,60,39
S07,polarized with sun,0,21
S07,polarized with sun,120,168
S08,polarized with sun,30,350
S08,polarized with sun,0,331
S08,polarized with sun,150,116
S09,polarized with sun,90,125
S09,polarized with sun,60,49
S09,polarized with sun,30,9
S09,polarized with sun,120,87
S09,polarized with sun,0,341
S10,polarized with sun,30,27
S10,polarized with sun,0,23
S10,polarized with sun,60,51
D01,depolarized,90,53
D01,depolarized,30,268
D01,depolarized,0,293
D01,depolarized,60,246
D01,depolarized,120,58
D02,depolarized,120,74
D02,depolarized,150,70
D02,depolarized,0,219
D03,depolarized,30,253
D03,depolarized,150,193
D03,depolarized,90,112
D04,depolarized,0,69
D04,depolarized,120,135
D04,depolarized,150,185
D04,depolarized,90,253
D05,depolarized,0,221
D05,depolarized,90,272
D05,depolarized,60,244
D06,depolarized,90,62
D06,depolarized,120,81
D06,depolarized,30,103
D06,depolarized,60,221
D06,depolarized,150,300
D07,depolarized,90,177
D07,depolarized,60,86
D07,depolarized,0,241
D07,depolarized,120,42
D08,depolarized,150,138
D08,depolarized,60,139
D08,depolarized,30,13
D08,depolarized,90,233
D08,depolarized,0,175
D09,depolarized,30,152
D09,depolarized,150,220
D09,depolarized,90,205
D09,depolarized,60,320
D09,depolarized,120,127
D10,depolarized,90,274
D10,depolarized,60,83
D10,depolarized,120,115
