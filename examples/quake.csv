time_s,acceleration_g
0.000,0.0000
0.025,0.0000
0.050,0.0001
0.075,0.0004
0.100,0.0012
0.125,0.0018
0.150,0.0015
0.175,0.0004
0.200,0.0000
0.225,0.0013
0.250,0.0028
0.275,0.0019
0.300,-0.0016
0.325,-0.0048
0.350,-0.0058
0.375,-0.0052
0.400,-0.0039
0.425,-0.0013
0.450,0.0022
0.475,0.0037
0.500,0.0025
0.525,0.0044
0.550,0.0147
0.575,0.0269
0.600,0.0268
0.625,0.0107
0.650,-0.0063
0.675,-0.0099
0.700,-0.0082
0.725,-0.0222
0.750,-0.0537
0.775,-0.0775
0.800,-0.0736
0.825,-0.0558
0.850,-0.0537
0.875,-0.0712
0.900,-0.0800
0.925,-0.0585
0.950,-0.0216
0.975,-0.0010
1.000,-0.0064
1.025,-0.0197
1.050,-0.0229
1.075,-0.0158
1.100,-0.0039
1.125,0.0148
1.150,0.0426
1.175,0.0719
1.200,0.0907
1.225,0.0946
1.250,0.0859
1.275,0.0699
1.300,0.0597
1.325,0.0741
1.350,0.1125
1.375,0.1377
1.400,0.1090
1.425,0.0397
1.450,-0.0049
1.475,0.0164
1.500,0.0677
1.525,0.0842
1.550,0.0569
1.575,0.0300
1.600,0.0179
1.625,-0.0199
1.650,-0.0975
1.675,-0.1441
1.700,-0.0870
1.725,0.0270
1.750,0.0637
1.775,-0.0296
1.800,-0.1453
1.825,-0.1479
1.850,-0.0402
1.875,0.0600
1.900,0.0809
1.925,0.0608
1.950,0.0481
1.975,0.0249
2.000,-0.0273
2.025,-0.0545
2.050,-0.0118
2.075,0.0348
2.100,-0.0171
2.125,-0.1380
2.150,-0.1735
2.175,-0.0577
2.200,0.0640
2.225,0.0097
2.250,-0.1836
2.275,-0.2775
2.300,-0.1203
2.325,0.1681
2.350,0.3408
2.375,0.2943
2.400,0.1317
2.425,-0.0069
2.450,-0.0868
2.475,-0.1422
2.500,-0.1749
2.525,-0.1463
2.550,-0.0459
2.575,0.0802
2.600,0.1654
2.625,0.1636
2.650,0.0656
2.675,-0.0875
2.700,-0.2134
2.725,-0.2501
2.750,-0.2187
2.775,-0.1921
2.800,-0.1893
2.825,-0.1449
2.850,-0.0142
2.875,0.1342
2.900,0.1892
2.925,0.1442
2.950,0.1024
2.975,0.1223
3.000,0.1332
3.025,0.0561
3.050,-0.0505
3.075,-0.0531
3.100,0.0623
3.125,0.1538
3.150,0.1135
3.175,0.0149
3.200,0.0046
3.225,0.0972
3.250,0.1695
3.275,0.1462
3.300,0.0914
3.325,0.0812
3.350,0.0734
3.375,-0.0167
3.400,-0.1561
3.425,-0.2117
3.450,-0.1317
3.475,-0.0230
3.500,-0.0078
3.525,-0.0722
3.550,-0.1181
3.575,-0.1141
3.600,-0.1090
3.625,-0.1115
3.650,-0.0592
3.675,0.0551
3.700,0.1107
3.725,-0.0005
3.750,-0.1959
3.775,-0.2583
3.800,-0.0875
3.825,0.1721
3.850,0.2965
3.875,0.2287
3.900,0.1093
3.925,0.0910
3.950,0.1814
3.975,0.2722
4.000,0.2679
4.025,0.1648
4.050,0.0347
4.075,-0.0381
4.100,-0.0266
4.125,0.0081
4.150,-0.0257
4.175,-0.1400
4.200,-0.2333
4.225,-0.2063
4.250,-0.0945
4.275,-0.0315
4.300,-0.0764
4.325,-0.1403
4.350,-0.1190
4.375,-0.0401
4.400,-0.0088
4.425,-0.0391
4.450,-0.0344
4.475,0.0461
4.500,0.0928
4.525,-0.0108
4.550,-0.2045
4.575,-0.3054
4.600,-0.2356
4.625,-0.1058
4.650,-0.0449
4.675,-0.0351
4.700,0.0158
4.725,0.0996
4.750,0.1112
4.775,0.0235
4.800,-0.0468
4.825,0.0043
4.850,0.1178
4.875,0.1501
4.900,0.0626
4.925,-0.0497
4.950,-0.1076
4.975,-0.1336
5.000,-0.1600
5.025,-0.1318
5.050,0.0073
5.075,0.1979
5.100,0.3032
5.125,0.2733
5.150,0.1959
5.175,0.1654
5.200,0.1655
5.225,0.1274
5.250,0.0566
5.275,0.0334
5.300,0.0920
5.325,0.1645
5.350,0.1683
5.375,0.1084
5.400,0.0579
5.425,0.0588
5.450,0.0809
5.475,0.0718
5.500,0.0193
5.525,-0.0383
5.550,-0.0457
5.575,0.0225
5.600,0.1216
5.625,0.1458
5.650,0.0154
5.675,-0.2208
5.700,-0.3999
5.725,-0.4000
5.750,-0.2694
5.775,-0.1657
5.800,-0.1715
5.825,-0.2157
5.850,-0.1919
5.875,-0.1007
5.900,-0.0302
5.925,-0.0234
5.950,-0.0313
5.975,-0.0048
6.000,0.0283
6.025,0.0187
6.050,-0.0141
6.075,-0.0014
6.100,0.0704
6.125,0.1325
6.150,0.1260
6.175,0.0778
6.200,0.0520
6.225,0.0550
6.250,0.0371
6.275,-0.0216
6.300,-0.0730
6.325,-0.0670
6.350,-0.0173
6.375,0.0258
6.400,0.0458
6.425,0.0675
6.450,0.1009
6.475,0.1187
6.500,0.1006
6.525,0.0698
6.550,0.0612
6.575,0.0695
6.600,0.0577
6.625,0.0126
6.650,-0.0355
6.675,-0.0550
6.700,-0.0508
6.725,-0.0464
6.750,-0.0454
6.775,-0.0316
6.800,-0.0025
6.825,0.0194
6.850,0.0144
6.875,-0.0095
6.900,-0.0274
6.925,-0.0232
6.950,0.0003
6.975,0.0294
7.000,0.0463
7.025,0.0382
7.050,0.0114
7.075,-0.0071
7.100,0.0039
7.125,0.0305
7.150,0.0371
7.175,0.0130
7.200,-0.0119
7.225,-0.0103
7.250,-0.0016
7.275,-0.0277
7.300,-0.0877
7.325,-0.1249
7.350,-0.0934
7.375,-0.0193
7.400,0.0276
7.425,0.0149
7.450,-0.0224
7.475,-0.0342
7.500,-0.0146
7.525,0.0064
7.550,0.0110
7.575,0.0088
7.600,0.0101
7.625,0.0087
7.650,-0.0004
7.675,-0.0044
7.700,0.0096
7.725,0.0297
7.750,0.0303
7.775,0.0076
7.800,-0.0123
7.825,-0.0066
7.850,0.0163
7.875,0.0298
7.900,0.0215
7.925,0.0019
7.950,-0.0159
7.975,-0.0300
8.000,-0.0400
8.025,-0.0385
8.050,-0.0208
8.075,0.0024
8.100,0.0136
8.125,0.0082
8.150,-0.0022
8.175,-0.0055
8.200,-0.0018
8.225,0.0032
8.250,0.0092
8.275,0.0203
8.300,0.0348
8.325,0.0451
8.350,0.0458
8.375,0.0381
8.400,0.0254
8.425,0.0105
8.450,-0.0013
8.475,-0.0039
8.500,0.0018
8.525,0.0065
8.550,0.0040
8.575,0.0000
8.600,0.0039
8.625,0.0117
8.650,0.0089
8.675,-0.0089
8.700,-0.0260
8.725,-0.0257
8.750,-0.0137
8.775,-0.0106
8.800,-0.0231
8.825,-0.0331
8.850,-0.0216
8.875,0.0041
8.900,0.0191
8.925,0.0115
8.950,-0.0050
8.975,-0.0114
9.000,-0.0066
9.025,-0.0033
9.050,-0.0074
9.075,-0.0119
9.100,-0.0104
9.125,-0.0062
9.150,-0.0057
9.175,-0.0092
9.200,-0.0126
9.225,-0.0141
9.250,-0.0144
9.275,-0.0122
9.300,-0.0049
9.325,0.0059
9.350,0.0134
9.375,0.0130
9.400,0.0079
9.425,0.0051
9.450,0.0074
9.475,0.0110
9.500,0.0115
9.525,0.0080
9.550,0.0030
9.575,-0.0011
9.600,-0.0030
9.625,-0.0020
9.650,0.0011
9.675,0.0044
9.700,0.0058
9.725,0.0047
9.750,0.0028
9.775,0.0014
9.800,0.0007
9.825,0.0002
9.850,-0.0003
9.875,-0.0006
9.900,-0.0008
9.925,-0.0009
9.950,-0.0007
9.975,-0.0003
10.000,0.0000
