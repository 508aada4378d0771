invoice,amount
INV-1001,699.20
INV-1002,1546.53
INV-1003,1231.68
INV-1004,159.26
INV-1005,189.35
INV-1006,428.38
INV-1007,386.16
INV-1008,1434.94
INV-1009,3219.28
INV-1010,459.48
INV-1011,116.89
INV-1012,212.39
INV-1013,1753.68
INV-1014,1216.91
INV-1015,332.11
INV-1016,2144.50
INV-1017,417.03
INV-1018,945.26
INV-1019,8884.24
INV-1020,300.47
INV-1021,1681.69
INV-1022,2177.24
INV-1023,529.46
INV-1024,253.27
INV-1025,4119.94
INV-1026,3526.73
INV-1027,3063.40
INV-1028,1495.01
INV-1029,924.67
INV-1030,2863.47
INV-1031,520.97
INV-1032,162.86
INV-1033,487.15
INV-1034,379.32
INV-1035,176.99
INV-1036,213.14
INV-1037,2707.98
INV-1038,484.04
INV-1039,79.81
INV-1040,441.78
INV-1041,359.44
INV-1042,1413.83
INV-1043,174.97
INV-1044,571.51
INV-1045,1189.99
INV-1046,1626.58
INV-1047,743.10
INV-1048,106.70
INV-1049,517.64
INV-1050,759.61
INV-1051,284.83
INV-1052,1454.06
INV-1053,483.36
INV-1054,782.69
INV-1055,947.22
INV-1056,689.42
INV-1057,2529.54
INV-1058,1171.25
INV-1059,1199.88
INV-1060,18009.00
INV-1061,14177.01
INV-1062,485.87
INV-1063,1496.91
INV-1064,681.77
INV-1065,15049.08
INV-1066,323.76
INV-1067,793.02
INV-1068,267.73
INV-1069,203.41
INV-1070,6411.32
INV-1071,5066.96
CN-1,-1688.98
INV-1072,502.45
INV-1073,481.72
INV-1074,15733.54
INV-1075,4435.16
INV-1076,5609.13
INV-1077,3048.75
INV-1078,179.76
INV-1079,5819.26
INV-1080,20.49
INV-1081,1950.08
INV-1082,425.23
INV-1083,535.97
INV-1084,2574.97
INV-1085,360.73
INV-1086,2647.38
INV-1087,513.96
INV-1088,284.14
INV-1089,50995.25
INV-1090,13651.10
INV-1091,4415.49
INV-1092,428.92
INV-1093,1303.28
INV-1094,4962.08
INV-1095,2188.71
INV-1096,145.01
INV-1097,2509.94
INV-1098,922.24
INV-1099,225.93
INV-1100,272.17
INV-1101,447.21
INV-1102,1194.66
INV-1103,1115.35
INV-1104,1629.67
INV-1105,3137.02
INV-1106,899.59
INV-1107,778.51
INV-1108,2073.23
INV-1109,450.86
INV-1110,742.94
INV-1111,252.99
INV-1112,1956.24
INV-1113,2924.25
INV-1114,1734.45
INV-1115,763.87
INV-1116,777.53
INV-1117,706.71
INV-1118,809.38
INV-1119,652.54
INV-1120,320.46
INV-1121,3159.98
INV-1122,22884.81
INV-1123,11030.34
INV-1124,5457.82
INV-1125,1282.51
INV-1126,1072.40
INV-1127,102.59
INV-1128,330.85
INV-1129,1470.20
INV-1130,613.84
INV-1131,135.58
INV-1132,1433.10
INV-1133,4264.28
INV-1134,1965.02
INV-1135,349.66
INV-1136,1809.69
INV-1137,1895.49
INV-1138,1136.03
INV-1139,782.54
INV-1140,2784.82
INV-1141,2642.57
INV-1142,4683.51
INV-1143,493.77
INV-1144,1929.98
INV-1145,10238.21
INV-1146,932.24
INV-1147,1933.56
INV-1148,1691.24
INV-1149,2173.50
INV-1150,706.76
INV-1151,5074.62
INV-1152,520.26
INV-1153,742.02
INV-1154,274.96
INV-1155,97.66
INV-1156,171.84
INV-1157,788.55
INV-1158,1478.16
INV-1159,4937.40
INV-1160,8299.86
INV-1161,1072.15
INV-1162,1469.19
INV-1163,12572.01
INV-1164,1145.50
INV-1165,2609.13
INV-1166,2391.59
INV-1167,9968.66
INV-1168,673.54
INV-1169,1192.83
INV-1170,429.27
INV-1171,1358.33
INV-1172,813.21
INV-1173,2877.91
INV-1174,2229.84
INV-1175,1979.51
INV-1176,3751.44
INV-1177,216.70
INV-1178,387.44
INV-1179,3250.72
INV-1180,238.91
INV-1181,360.32
INV-1182,363.96
INV-1183,1010.63
INV-1184,461.18
INV-1185,1271.20
INV-1186,202.31
INV-1187,669.32
INV-1188,15177.84
INV-1189,6138.94
INV-1190,2238.95
INV-1191,510.55
INV-1192,1614.44
INV-1193,294.84
INV-1194,1051.80
INV-1195,832.74
INV-1196,518.73
INV-1197,817.89
INV-1198,323.46
INV-1199,617.85
INV-1200,28.95
INV-1201,2172.70
INV-1202,236.30
INV-1203,3136.49
INV-1204,1532.85
INV-1205,6545.62
INV-1206,190.84
INV-1207,3175.90
INV-1208,194.41
INV-1209,1262.20
INV-1210,664.20
INV-1211,767.92
INV-1212,1241.91
INV-1213,846.11
INV-1214,146.92
INV-1215,1894.50
INV-1216,368.88
INV-1217,1646.21
INV-1218,1520.63
INV-1219,1098.52
INV-1220,1329.23
INV-1221,246.13
CN-2,-82.04
INV-1222,773.30
INV-1223,561.09
INV-1224,1300.94
INV-1225,248.01
INV-1226,3954.38
INV-1227,2126.33
INV-1228,149.49
INV-1229,1080.83
INV-1230,418.81
INV-1231,1471.01
INV-1232,4347.63
INV-1233,1891.43
INV-1234,124.41
INV-1235,553.38
INV-1236,1065.59
INV-1237,1220.68
INV-1238,658.59
INV-1239,542.57
INV-1240,11255.07
INV-1241,1273.37
INV-1242,1938.62
INV-1243,618.11
INV-1244,319.62
INV-1245,94.38
INV-1246,93.93
INV-1247,339.86
INV-1248,1210.34
INV-1249,635.89
INV-1250,11314.37
INV-1251,340.85
INV-1252,843.15
INV-1253,1038.03
INV-1254,2273.42
INV-1255,61.30
INV-1256,173.37
INV-1257,70.17
INV-1258,319.82
INV-1259,117.60
INV-1260,10672.48
INV-1261,762.88
INV-1262,104.30
INV-1263,583.73
INV-1264,318.61
INV-1265,2117.16
INV-1266,449.83
INV-1267,2170.82
INV-1268,986.25
INV-1269,22006.01
INV-1270,7045.09
INV-1271,231.43
INV-1272,7164.24
INV-1273,2670.85
INV-1274,2510.99
INV-1275,2228.97
INV-1276,1885.77
INV-1277,1281.36
INV-1278,257.85
INV-1279,940.65
INV-1280,257.82
INV-1281,786.66
INV-1282,737.18
INV-1283,101.28
INV-1284,701.33
INV-1285,5986.31
INV-1286,3982.35
INV-1287,3532.16
INV-1288,785.53
INV-1289,2376.02
INV-1290,1082.84
INV-1291,4111.85
INV-1292,1772.67
INV-1293,739.35
INV-1294,1661.27
INV-1295,827.44
INV-1296,620.42
INV-1297,1000.85
INV-1298,306.73
INV-1299,1528.96
INV-1300,253.32
INV-1301,3266.58
INV-1302,1572.69
INV-1303,13657.48
INV-1304,590.85
INV-1305,559.43
INV-1306,436.18
INV-1307,451.83
INV-1308,538.38
INV-1309,1281.58
INV-1310,220.73
INV-1311,3173.28
INV-1312,913.92
INV-1313,3128.73
INV-1314,2610.94
INV-1315,168.20
INV-1316,191.33
INV-1317,6335.16
INV-1318,2178.40
INV-1319,242.72
INV-1320,3469.22
INV-1321,528.20
INV-1322,1071.34
INV-1323,415.82
INV-1324,1653.86
INV-1325,1346.09
INV-1326,807.58
INV-1327,906.07
INV-1328,904.30
INV-1329,19655.11
INV-1330,1814.09
INV-1331,32.53
INV-1332,922.82
INV-1333,1418.61
INV-1334,2138.46
INV-1335,3242.80
INV-1336,9338.98
INV-1337,2016.34
INV-1338,739.38
INV-1339,396.69
INV-1340,79.85
INV-1341,395.88
INV-1342,53444.93
INV-1343,8893.40
INV-1344,2140.10
INV-1345,316.83
INV-1346,1262.99
INV-1347,764.98
INV-1348,10256.54
INV-1349,1858.62
INV-1350,706.82
INV-1351,1731.57
INV-1352,452.37
INV-1353,615.38
INV-1354,7664.71
INV-1355,809.03
INV-1356,3311.97
INV-1357,256.62
INV-1358,253.21
INV-1359,1121.00
INV-1360,4080.00
INV-1361,1823.51
INV-1362,4978.91
INV-1363,2418.30
INV-1364,3485.18
INV-1365,4563.62
INV-1366,1497.50
INV-1367,410.49
INV-1368,5392.36
INV-1369,982.70
INV-1370,1511.17
INV-1371,775.02
CN-3,-258.34
INV-1372,617.22
INV-1373,537.65
INV-1374,306.23
INV-1375,123.23
INV-1376,6784.73
INV-1377,1264.73
INV-1378,3396.30
INV-1379,1860.69
INV-1380,2456.68
INV-1381,715.21
INV-1382,351.08
INV-1383,339.99
INV-1384,442.52
INV-1385,2155.22
INV-1386,329.48
INV-1387,826.54
INV-1388,163.91
INV-1389,1404.78
INV-1390,119.98
INV-1391,451.39
INV-1392,1235.83
INV-1393,666.87
INV-1394,204.90
INV-1395,9947.08
INV-1396,974.83
INV-1397,111.85
INV-1398,79.40
INV-1399,1766.42
INV-1400,1715.92
INV-1401,1071.13
INV-1402,122.44
INV-1403,1658.54
INV-1404,741.26
INV-1405,2599.65
INV-1406,681.95
INV-1407,1112.62
INV-1408,2741.22
INV-1409,1244.68
INV-1410,231.93
INV-1411,259.21
INV-1412,638.48
INV-1413,2705.74
INV-1414,4589.13
INV-1415,179.46
INV-1416,2735.34
INV-1417,370.23
INV-1418,1547.89
INV-1419,1264.61
INV-1420,1165.50
INV-1421,3023.32
INV-1422,1661.85
INV-1423,120.69
INV-1424,123.90
INV-1425,2199.31
INV-1426,8832.25
INV-1427,20363.18
INV-1428,7290.36
INV-1429,783.85
INV-1430,1980.58
INV-1431,4726.66
INV-1432,1030.96
INV-1433,6406.49
INV-1434,561.44
INV-1435,495.60
INV-1436,4654.09
INV-1437,1015.19
INV-1438,13254.61
INV-1439,135.18
INV-1440,215.45
INV-1441,116.92
INV-1442,15757.87
INV-1443,1365.19
INV-1444,818.13
INV-1445,176.87
INV-1446,251.70
INV-1447,1178.22
INV-1448,3706.59
INV-1449,3352.06
INV-1450,309.66
INV-1451,680.82
INV-1452,735.67
INV-1453,777.30
INV-1454,151.96
INV-1455,3050.53
INV-1456,1552.89
INV-1457,859.23
INV-1458,538.68
INV-1459,1883.04
INV-1460,458.84
INV-1461,2990.84
INV-1462,1115.86
INV-1463,25430.81
INV-1464,2708.82
INV-1465,1530.84
INV-1466,1661.83
INV-1467,453.04
INV-1468,596.35
INV-1469,632.89
INV-1470,3720.07
INV-1471,5094.29
INV-1472,915.78
INV-1473,4722.32
INV-1474,3103.84
INV-1475,8471.65
INV-1476,3074.39
INV-1477,10454.03
INV-1478,1377.02
INV-1479,500.18
INV-1480,897.27
INV-1481,434.39
INV-1482,1873.15
INV-1483,4644.88
INV-1484,1224.54
INV-1485,353.38
INV-1486,129.41
INV-1487,129.68
INV-1488,970.94
INV-1489,1034.78
INV-1490,2952.89
INV-1491,295.33
INV-1492,270.49
INV-1493,2141.69
INV-1494,462.24
INV-1495,12007.26
INV-1496,2665.41
INV-1497,327.60
INV-1498,6850.87
INV-1499,173.45
INV-1500,14018.45
INV-1501,112.55
INV-1502,5352.66
INV-1503,3380.66
INV-1504,2404.47
INV-1505,4428.68
INV-1506,890.41
INV-1507,2960.82
INV-1508,80677.97
INV-1509,714.83
INV-1510,1864.04
INV-1511,1457.86
INV-1512,1704.04
INV-1513,84.89
INV-1514,739.67
INV-1515,3156.77
INV-1516,32858.66
INV-1517,131.94
INV-1518,1409.09
INV-1519,355.05
INV-1520,1280.96
INV-1521,562.56
CN-4,-187.52
INV-1522,1073.91
INV-1523,1004.61
INV-1524,1051.48
INV-1525,2024.79
INV-1526,932.40
INV-1527,10078.33
INV-1528,687.77
INV-1529,2446.58
INV-1530,1140.29
INV-1531,3802.54
INV-1532,89.34
INV-1533,631.83
INV-1534,1385.09
INV-1535,363.77
INV-1536,751.17
INV-1537,2938.51
INV-1538,3545.67
INV-1539,1103.08
INV-1540,1892.69
INV-1541,5366.37
INV-1542,641.50
INV-1543,385.17
INV-1544,4165.72
INV-1545,6726.21
INV-1546,274.39
INV-1547,10984.93
INV-1548,5436.85
INV-1549,10491.60
INV-1550,2133.26
INV-1551,3096.80
INV-1552,1785.84
INV-1553,2112.06
INV-1554,2041.92
INV-1555,1851.80
INV-1556,1305.45
INV-1557,523.56
INV-1558,550.65
INV-1559,119.88
INV-1560,5228.32
INV-1561,5522.75
INV-1562,199.28
INV-1563,25887.52
INV-1564,7787.81
INV-1565,885.07
INV-1566,1616.81
INV-1567,2029.61
INV-1568,2020.66
INV-1569,25948.74
INV-1570,1868.31
INV-1571,2817.01
INV-1572,312.72
INV-1573,244.04
INV-1574,1057.48
INV-1575,559.28
INV-1576,726.44
INV-1577,477.77
INV-1578,1759.37
INV-1579,346.73
INV-1580,1335.84
INV-1581,13634.54
INV-1582,437.50
INV-1583,1492.95
INV-1584,277.41
INV-1585,471.42
INV-1586,8918.20
INV-1587,2737.62
INV-1588,729.80
INV-1589,1349.08
INV-1590,761.95
INV-1591,1925.44
INV-1592,83.37
INV-1593,3653.65
INV-1594,2221.61
INV-1595,993.37
INV-1596,131.82
INV-1597,3471.92
INV-1598,2334.68
INV-1599,5714.28
INV-1600,6136.02
