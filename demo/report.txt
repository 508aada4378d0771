Ledger: 600 invoices, 1,598,522.83 in all
Left out, to test separately: 4 credit or zero rows, -2,216.88 in all
Rehearsal: 10,000 trials of each pattern, seed 2027

Error patterns
pattern      errors  where they're planted
few-large       1.6  some of the largest invoices are wholly false
scattered      28.9  invoices of any size are wholly false
cut-off        23.5  some of the last invoices are wholly false
padded        113.0  invoices of any size are false by a quarter or more
under-radar   150.8  some of the smallest invoices are wholly false
many-small    300.1  about half of all invoices are slightly false

Missed misstatements: a ledger overstated by 75,000.00 was accepted
plan        few-large  scattered  cut-off  padded  under-radar  many-small
quick           0.00%      9.62%    5.01%   0.00%       11.71%       0.00%
zero-error      0.00%      1.77%    0.01%   0.00%        3.30%       0.00%
lenient         0.00%      1.96%    0.05%   0.00%        6.78%       0.00%
balanced        0.00%      0.51%    0.02%   0.00%        2.89%       0.00%
thorough        0.00%      0.06%    0.00%   0.00%        0.58%       0.00%

False alarms: a ledger overstated by only 7,500.00 was rejected
plan        few-large  scattered  cut-off  padded  under-radar  many-small
quick         100.00%     24.05%   25.51%  61.08%       17.59%     100.00%
zero-error    100.00%     38.22%   41.27%  81.15%       25.99%     100.00%
lenient         0.00%      4.08%    0.00%   3.73%        6.62%       0.00%
balanced        0.00%      5.54%    2.16%   6.74%        8.83%       0.00%
thorough        0.00%      0.20%    0.00%   0.00%        1.22%       0.00%

Workload in invoices, and standing against a miss-rate limit of 5%, and 20% for false alarms
plan         interval  accept up to  average  most  standing
quick       40,000.00          0.00     38.3    39  misses too often
zero-error  25,000.00          0.00     59.1    60  too many false alarms
lenient     18,000.00     18,000.00     78.7    81  misses too often
balanced    15,000.00     15,000.00     91.9    95  meets the limit
thorough     8,000.00     24,000.00    148.4   153  meets the limit

Recommended: balanced, with at worst 2.89% misses and 8.83% false alarms

Sample: 94 invoices worth 874,063.59, at 7,886.25 in the running total and then every 15,000.00
invoice     amount  line  selected
INV-1009   3219.28    10  by chance
INV-1019   8884.24    20  by chance
INV-1026   3526.73    27  by chance
INV-1042   1413.83    43  by chance
INV-1058   1171.25    59  by chance
INV-1060  18009.00    61  always
INV-1061  14177.01    62  by chance
INV-1065  15049.08    66  always
INV-1071   5066.96    72  by chance
INV-1074  15733.54    76  always
INV-1076   5609.13    78  by chance
INV-1084   2574.97    86  by chance
INV-1089  50995.25    91  always
INV-1090  13651.10    92  by chance
INV-1093   1303.28    95  by chance
INV-1104   1629.67   106  by chance
INV-1114   1734.45   116  by chance
INV-1122  22884.81   124  always
INV-1124   5457.82   126  by chance
INV-1134   1965.02   136  by chance
INV-1142   4683.51   144  by chance
INV-1147   1933.56   149  by chance
INV-1158   1478.16   160  by chance
INV-1162   1469.19   164  by chance
INV-1165   2609.13   167  by chance
INV-1168    673.54   170  by chance
INV-1176   3751.44   178  by chance
INV-1188  15177.84   190  always
INV-1189   6138.94   191  by chance
INV-1204   1532.85   206  by chance
INV-1213    846.11   215  by chance
INV-1226   3954.38   229  by chance
INV-1237   1220.68   240  by chance
INV-1242   1938.62   245  by chance
INV-1250  11314.37   253  by chance
INV-1260  10672.48   263  by chance
INV-1269  22006.01   272  always
INV-1272   7164.24   275  by chance
INV-1285   5986.31   288  by chance
INV-1289   2376.02   292  by chance
INV-1299   1528.96   302  by chance
INV-1303  13657.48   306  by chance
INV-1313   3128.73   316  by chance
INV-1320   3469.22   323  by chance
INV-1329  19655.11   332  always
INV-1332    922.82   335  by chance
INV-1336   9338.98   339  by chance
INV-1342  53444.93   345  always
INV-1343   8893.40   346  by chance
INV-1348  10256.54   351  by chance
INV-1354   7664.71   357  by chance
INV-1360   4080.00   363  by chance
INV-1365   4563.62   368  by chance
INV-1376   6784.73   380  by chance
INV-1380   2456.68   384  by chance
INV-1395   9947.08   399  by chance
INV-1405   2599.65   409  by chance
INV-1416   2735.34   420  by chance
INV-1426   8832.25   430  by chance
INV-1427  20363.18   431  always
INV-1428   7290.36   432  by chance
INV-1433   6406.49   437  by chance
INV-1438  13254.61   442  by chance
INV-1442  15757.87   446  always
INV-1447   1178.22   451  by chance
INV-1457    859.23   461  by chance
INV-1463  25430.81   467  always
INV-1471   5094.29   475  by chance
INV-1475   8471.65   479  by chance
INV-1477  10454.03   481  by chance
INV-1483   4644.88   487  by chance
INV-1495  12007.26   499  by chance
INV-1498   6850.87   502  by chance
INV-1500  14018.45   504  by chance
INV-1505   4428.68   509  by chance
INV-1508  80677.97   512  always
INV-1511   1457.86   515  by chance
INV-1516  32858.66   520  always
INV-1524   1051.48   529  by chance
INV-1529   2446.58   534  by chance
INV-1538   3545.67   543  by chance
INV-1544   4165.72   549  by chance
INV-1547  10984.93   552  by chance
INV-1549  10491.60   554  by chance
INV-1554   2041.92   559  by chance
INV-1561   5522.75   566  by chance
INV-1563  25887.52   568  always
INV-1564   7787.81   569  by chance
INV-1569  25948.74   574  always
INV-1578   1759.37   583  by chance
INV-1581  13634.54   586  by chance
INV-1587   2737.62   592  by chance
INV-1597   3471.92   602  by chance
INV-1600   6136.02   605  by chance
