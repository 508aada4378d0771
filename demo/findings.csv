invoice,amount,line,selected,audited
INV-1009,3219.28,10,by chance,3219.28
INV-1019,8884.24,20,by chance,8484.24
INV-1026,3526.73,27,by chance,3526.73
INV-1042,1413.83,43,by chance,1413.83
INV-1058,1171.25,59,by chance,1171.25
INV-1060,18009.00,61,always,18009.00
INV-1061,14177.01,62,by chance,14177.01
INV-1065,15049.08,66,always,15049.08
INV-1071,5066.96,72,by chance,5066.96
INV-1074,15733.54,76,always,15733.54
INV-1076,5609.13,78,by chance,5690.13
INV-1084,2574.97,86,by chance,2574.97
INV-1089,50995.25,91,always,49745.25
INV-1090,13651.10,92,by chance,13651.10
INV-1093,1303.28,95,by chance,1303.28
INV-1104,1629.67,106,by chance,1466.70
INV-1114,1734.45,116,by chance,1734.45
INV-1122,22884.81,124,always,22884.81
INV-1124,5457.82,126,by chance,5457.82
INV-1134,1965.02,136,by chance,1965.02
INV-1142,4683.51,144,by chance,4683.51
INV-1147,1933.56,149,by chance,1933.56
INV-1158,1478.16,160,by chance,1478.16
INV-1162,1469.19,164,by chance,1469.19
INV-1165,2609.13,167,by chance,2609.13
INV-1168,673.54,170,by chance,673.54
INV-1176,3751.44,178,by chance,3751.44
INV-1188,15177.84,190,always,15177.84
INV-1189,6138.94,191,by chance,6138.94
INV-1204,1532.85,206,by chance,1532.85
INV-1213,846.11,215,by chance,846.11
INV-1226,3954.38,229,by chance,3954.38
INV-1237,1220.68,240,by chance,1220.68
INV-1242,1938.62,245,by chance,1938.62
INV-1250,11314.37,253,by chance,11314.37
INV-1260,10672.48,263,by chance,10672.48
INV-1269,22006.01,272,always,22006.01
INV-1272,7164.24,275,by chance,7164.24
INV-1285,5986.31,288,by chance,5986.31
INV-1289,2376.02,292,by chance,2376.02
INV-1299,1528.96,302,by chance,1528.96
INV-1303,13657.48,306,by chance,13657.48
INV-1313,3128.73,316,by chance,3128.73
INV-1320,3469.22,323,by chance,3469.22
INV-1329,19655.11,332,always,19655.11
INV-1332,922.82,335,by chance,922.82
INV-1336,9338.98,339,by chance,9338.98
INV-1342,53444.93,345,always,53444.93
INV-1343,8893.40,346,by chance,8893.40
INV-1348,10256.54,351,by chance,10256.54
INV-1354,7664.71,357,by chance,7664.71
INV-1360,4080.00,363,by chance,4080.00
INV-1365,4563.62,368,by chance,4563.62
INV-1376,6784.73,380,by chance,6784.73
INV-1380,2456.68,384,by chance,2456.68
INV-1395,9947.08,399,by chance,9947.08
INV-1405,2599.65,409,by chance,2599.65
INV-1416,2735.34,420,by chance,2735.34
INV-1426,8832.25,430,by chance,8832.25
INV-1427,20363.18,431,always,20363.18
INV-1428,7290.36,432,by chance,7290.36
INV-1433,6406.49,437,by chance,6406.49
INV-1438,13254.61,442,by chance,13254.61
INV-1442,15757.87,446,always,15757.87
INV-1447,1178.22,451,by chance,1178.22
INV-1457,859.23,461,by chance,859.23
INV-1463,25430.81,467,always,25430.81
INV-1471,5094.29,475,by chance,5094.29
INV-1475,8471.65,479,by chance,8471.65
INV-1477,10454.03,481,by chance,10454.03
INV-1483,4644.88,487,by chance,4644.88
INV-1495,12007.26,499,by chance,12007.26
INV-1498,6850.87,502,by chance,6850.87
INV-1500,14018.45,504,by chance,14018.45
INV-1505,4428.68,509,by chance,4428.68
INV-1508,80677.97,512,always,80677.97
INV-1511,1457.86,515,by chance,1457.86
INV-1516,32858.66,520,always,32858.66
INV-1524,1051.48,529,by chance,1051.48
INV-1529,2446.58,534,by chance,2446.58
INV-1538,3545.67,543,by chance,3545.67
INV-1544,4165.72,549,by chance,4165.72
INV-1547,10984.93,552,by chance,10984.93
INV-1549,10491.60,554,by chance,10491.60
INV-1554,2041.92,559,by chance,2041.92
INV-1561,5522.75,566,by chance,5522.75
INV-1563,25887.52,568,always,25887.52
INV-1564,7787.81,569,by chance,7787.81
INV-1569,25948.74,574,always,25948.74
INV-1578,1759.37,583,by chance,1759.37
INV-1581,13634.54,586,by chance,13634.54
INV-1587,2737.62,592,by chance,2737.62
INV-1597,3471.92,602,by chance,3471.92
INV-1600,6136.02,605,by chance,6136.02
