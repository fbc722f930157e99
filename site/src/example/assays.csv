HoleID,SampleID,From,To,Au_ppm,Cu_ppm
KGD042,K20401,3.00,4.00,<0.01,100
KGD042,K20402,4.00,5.00,0.04,49
KGD042,K20403,5.00,6.00,0.09,59
KGD042,K20404,6.00,7.00,0.16,116
KGD042,K20405,7.00,8.00,0.34,107
KGD042,K20406,8.00,9.00,0.42,123
KGD042,K20407,9.00,10.00,1.26,325
KGD042,K20408,10.00,11.00,1.74,773
KGD042,K20409,11.00,12.00,1.90,409
KGD042,K20410,12.00,13.00,2.80,867
KGD042,K20411,13.00,14.00,2.79,973
KGD042,K20412,14.00,15.00,0.64,237
KGD042,K20413,15.00,16.00,0.50,128
KGD042,K20414,16.00,17.00,0.46,165
KGD042,K20415,17.00,18.00,0.11,49
KGD042,K20416,18.00,19.00,NS,NS
KGD042,K20417,19.00,20.00,NS,NS
KGD042,K20418,20.00,21.00,0.61,153
KGD042,K20419,21.00,22.00,0.66,178
KGD042,K20420,22.00,23.20,0.90,179
KGD042,K20421,23.20,24.10,4.73,1665
KGD042,K20422,24.10,25.00,>10,2185
KGD042,K20423,25.00,26.30,5.78,2091
KGD042,K20424,26.30,27.00,2.39,357
KGD042,K20425,27.00,28.00,0.42,158
KGD042,K20426,28.00,29.00,0.25,84
KGD042,K20427,29.00,30.00,0.43,163
KGD042,K20428,30.00,31.00,0.32,124
KGD042,K20429,31.00,32.00,IS,IS
KGD042,K20430,32.00,33.00,0.05,90
KGD042,K20431,33.00,34.00,0.07,46
KGD042,K20432,34.00,35.00,0.08,60
KGD042,K20433,35.00,36.00,0.03,103
KGD042,K20434,36.00,37.00,0.04,76
KGD042,K20435,37.00,38.00,<0.01,77
KGD042,K20436,38.00,39.00,0.05,59
KGD042,K20437,39.00,40.00,0.04,84
KGD042,K20438,40.00,42.00,0.13,63
KGD042,K20439,42.00,44.00,0.08,141
KGD042,K20440,44.00,46.00,0.13,67
KGD042,K20441,46.00,47.50,0.22,147
KGD042,K20442,47.50,48.50,0.46,108
KGD042,K20443,48.50,49.50,0.49,158
KGD042,K20444,49.50,50.50,0.61,213
KGD042,K20445,50.50,51.50,0.64,305
KGD042,K20446,51.50,52.50,2.65,385
KGD042,K20447,52.50,53.50,3.30,941
KGD042,K20448,53.50,54.50,6.07,1621
KGD042,K20449,54.50,55.50,8.39,1794
KGD042,K20450,55.50,56.50,5.16,1309
KGD042,K20451,56.50,57.50,7.18,1939
KGD042,K20452,57.50,58.50,9.69,1610
KGD042,K20453,58.50,59.50,3.69,1713
KGD042,K20454,59.50,60.50,2.99,1053
KGD042,K20455,60.50,61.50,2.40,1059
KGD042,K20456,61.50,62.50,1.82,484
KGD042,K20457,62.50,63.50,1.29,226
KGD042,K20458,63.50,64.50,0.80,228
KGD042,K20459,64.50,65.50,0.68,135
KGD042,K20460,65.50,66.50,0.34,135
KGD042,K20461,66.50,68.00,0.56,279
KGD042,K20462,68.00,70.00,0.13,58
KGD042,K20463,70.00,72.00,0.11,125
KGD042,K20464,84.00,85.00,<0.01,109
KGD042,K20465,85.00,86.00,0.04,71
KGD042,K20466,86.00,87.00,0.07,124
KGD042,K20467,87.00,88.00,0.11,89
KGD042,K20468,88.00,89.00,0.35,138
KGD042,K20469,89.00,90.00,0.45,110
KGD042,K20470,90.00,91.00,0.87,160
KGD042,K20471,91.00,92.00,0.88,282
KGD042,K20472,92.00,93.00,0.89,166
KGD042,K20473,93.00,94.00,0.74,222
KGD042,K20474,94.00,95.00,0.51,171
KGD042,K20475,95.00,96.00,0.20,118
KGD042,K20476,96.00,97.00,0.24,141
KGD042,K20477,97.00,98.00,0.14,121
KGD042,K20478,98.00,100.00,<0.01,56
KGD042,K20479,100.00,104.00,0.04,
KGD042,K20480,104.00,108.00,<0.01,
KGD042,K20481,108.00,112.00,<0.01,
KGD042,K20482,112.00,116.00,0.03,
KGD042,K20483,116.00,120.00,<0.01,
KGD042,K20484,24.10,25.00,13.60,
KGD042,K20485,13.00,14.00,2.87,
KGD042,K20486,55.50,56.50,6.40,
KGD042,K20487,28.40,29.60,1.35,402
