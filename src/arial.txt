# Arial's widths, in 2,048ths of an em, as measured in Liberation Sans, which has the same ones.
# A line has a character's code, and then regular/bold for that character and the ones after it.
0020 569/569 569/682 727/971 1139/1139 1139/1139 1821/1821 1366/1479 391/487 # !"#$%&'
0028 682/682 682/682 797/797 1196/1196 569/569 682/682 569/569 569/569 # ()*+,-./
0030 1139/1139 1139/1139 1139/1139 1139/1139 1139/1139 1139/1139 1139/1139 1139/1139 # 01234567
0038 1139/1139 1139/1139 569/682 569/682 1196/1196 1196/1196 1196/1196 1139/1251 # 89:;<=>?
0040 2079/1997 1366/1479 1366/1479 1479/1479 1479/1479 1366/1366 1251/1251 1593/1593 # @ABCDEFG
0048 1479/1479 569/569 1024/1139 1366/1479 1139/1251 1706/1706 1479/1479 1593/1593 # HIJKLMNO
0050 1366/1366 1593/1593 1479/1479 1366/1366 1251/1251 1479/1479 1366/1366 1933/1933 # PQRSTUVW
0058 1366/1366 1366/1366 1251/1251 569/682 569/569 569/682 961/1196 1139/1139 # XYZ[\]^_
0060 682/682 1139/1139 1139/1251 1024/1139 1139/1251 1139/1139 569/682 1139/1251 # `abcdefg
0068 1139/1251 455/569 455/569 1024/1139 455/569 1706/1821 1139/1251 1139/1251 # hijklmno
0070 1139/1251 1139/1251 682/797 1024/1139 569/682 1139/1251 1024/1139 1479/1593 # pqrstuvw
0078 1024/1139 1024/1139 1024/1024 684/797 532/573 684/797 1196/1196 # xyz{|}~
00a0 569/569 682/682 1139/1139 1139/1139 1139/1139 1139/1139 532/573 1139/1139 # ¡¢£¤¥¦§
00a8 682/682 1509/1509 758/758 1139/1139 1196/1196 682/682 1509/1509 1131/1131 # ¨©ª«¬®¯
00b0 819/819 1124/1124 682/682 682/682 682/682 1180/1180 1100/1139 569/569 # °±²³´µ¶·
00b8 682/682 682/682 748/748 1139/1139 1708/1708 1708/1708 1708/1708 1251/1251 # ¸¹º»¼½¾¿
00c0 1366/1479 1366/1479 1366/1479 1366/1479 1366/1479 1366/1479 2048/2048 1479/1479 # ÀÁÂÃÄÅÆÇ
00c8 1366/1366 1366/1366 1366/1366 1366/1366 569/569 569/569 569/569 569/569 # ÈÉÊËÌÍÎÏ
00d0 1479/1479 1479/1479 1593/1593 1593/1593 1593/1593 1593/1593 1593/1593 1196/1196 # ÐÑÒÓÔÕÖ×
00d8 1593/1593 1479/1479 1479/1479 1479/1479 1479/1479 1366/1366 1366/1366 1251/1251 # ØÙÚÛÜÝÞß
00e0 1139/1139 1139/1139 1139/1139 1139/1139 1139/1139 1139/1139 1821/1821 1024/1139 # àáâãäåæç
00e8 1139/1139 1139/1139 1139/1139 1139/1139 569/569 569/569 569/569 569/569 # èéêëìíîï
00f0 1139/1251 1139/1251 1139/1251 1139/1251 1139/1251 1139/1251 1139/1251 1124/1124 # ðñòóôõö÷
00f8 1251/1251 1139/1251 1139/1251 1139/1251 1139/1251 1024/1139 1139/1251 1024/1139 # øùúûüýþÿ
0100 1366/1479 1139/1139 1366/1479 1139/1139 1366/1479 1139/1139 1479/1479 1024/1139 # ĀāĂăĄąĆć
0108 1479/1479 1024/1139 1479/1479 1024/1139 1479/1479 1024/1139 1479/1479 1259/1472 # ĈĉĊċČčĎď
0110 1479/1479 1139/1251 1366/1366 1139/1139 1366/1366 1139/1139 1366/1366 1139/1139 # ĐđĒēĔĕĖė
0118 1366/1366 1139/1139 1366/1366 1139/1139 1593/1593 1139/1251 1593/1593 1139/1251 # ĘęĚěĜĝĞğ
0120 1593/1593 1139/1251 1593/1593 1139/1251 1479/1479 1139/1251 1479/1479 1139/1251 # ĠġĢģĤĥĦħ
0128 569/569 569/569 569/569 569/569 569/569 569/569 569/569 455/569 # ĨĩĪīĬĭĮį
0130 569/569 569/569 1505/1607 909/1139 1024/1139 455/569 1366/1479 1024/1139 # İıĲĳĴĵĶķ
0138 1024/1139 1139/1251 455/569 1139/1251 455/569 1139/1251 597/789 1139/1251 # ĸĹĺĻļĽľĿ
0140 684/981 1139/1251 455/569 1479/1479 1139/1251 1479/1479 1139/1251 1479/1479 # ŀŁłŃńŅņŇ
0148 1139/1251 1237/1451 1481/1481 1139/1251 1593/1593 1139/1251 1593/1593 1139/1251 # ňŉŊŋŌōŎŏ
0150 1593/1593 1139/1251 2048/2048 1933/1933 1479/1479 682/797 1479/1479 682/797 # ŐőŒœŔŕŖŗ
0158 1479/1479 682/797 1366/1366 1024/1139 1366/1366 1024/1139 1366/1366 1024/1139 # ŘřŚśŜŝŞş
0160 1366/1366 1024/1139 1251/1251 569/682 1251/1251 768/981 1251/1251 569/682 # ŠšŢţŤťŦŧ
0168 1479/1479 1139/1251 1479/1479 1139/1251 1479/1479 1139/1251 1479/1479 1139/1251 # ŨũŪūŬŭŮů
0170 1479/1479 1139/1251 1479/1479 1139/1251 1933/1933 1479/1593 1366/1366 1024/1139 # ŰűŲųŴŵŶŷ
0178 1366/1366 1251/1251 1024/1024 1251/1251 1024/1024 1251/1251 1024/1024 455/569 # ŸŹźŻżŽžſ
0192 1139/1139 # ƒ
01fa 1366/1479 1139/1139 2048/2048 1821/1821 1593/1593 1251/1251 # ǺǻǼǽǾǿ
0218 1366/1366 1024/1139 1251/1251 569/682 # ȘșȚț
02c6 682/682 682/682 # ˆˇ
02c9 682/682 # ˉ
02d8 682/682 682/682 682/682 682/682 682/682 682/682 # ˘˙˚˛˜˝
037e 569/682 # ;
0384 682/682 682/952 1367/1479 569/682 1606/1747 1716/1855 786/970 # ΄΅Ά·ΈΉΊ
038c 1586/1689 # Ό
038e 1752/1899 1541/1716 455/569 1366/1479 1366/1479 1128/1231 1368/1472 1366/1366 # ΎΏΐΑΒΓΔΕ
0396 1251/1251 1479/1479 1593/1593 569/569 1366/1479 1368/1366 1706/1706 1479/1479 # ΖΗΘΙΚΛΜΝ
039e 1331/1318 1593/1593 1479/1479 1366/1366 # ΞΟΠΡ
03a3 1266/1229 1251/1251 1366/1366 1634/1681 1366/1366 1711/1657 1531/1642 569/569 # ΣΤΥΦΧΨΩΪ
03ab 1366/1366 1184/1259 913/924 1139/1251 455/569 1120/1192 1184/1259 1178/1250 # Ϋάέήίΰαβ
03b3 1024/1139 1140/1242 913/972 903/943 1139/1251 1139/1107 455/569 1024/1142 # γδεζηθικ
03bb 1024/1139 1180/1253 1024/1139 917/912 1139/1251 1413/1568 1165/1267 987/1065 # λμνξοπρς
03c3 1264/1401 809/914 1120/1192 1328/1465 1075/1179 1460/1543 1599/1730 455/569 # στυφχψωϊ
03cb 1120/1192 1139/1251 1120/1192 1599/1730 # ϋόύώ
0400 1366/1366 1367/1370 1771/1813 1109/1161 1472/1457 1366/1366 569/569 569/565 # ЀЁЂЃЄЅІЇ
0408 1024/1139 2165/2240 2069/2176 1749/1792 1193/1250 1479/1479 1301/1274 1472/1472 # ЈЉЊЋЌЍЎЏ
0410 1366/1479 1344/1472 1366/1479 1109/1161 1387/1459 1366/1366 1891/1851 1237/1283 # АБВГДЕЖЗ
0418 1472/1472 1472/1472 1193/1250 1344/1437 1706/1706 1479/1479 1593/1593 1472/1472 # ИЙКЛМНОП
0420 1366/1366 1479/1479 1251/1251 1301/1274 1557/1748 1366/1366 1515/1496 1365/1439 # РСТУФХЦЧ
0428 1877/2058 1920/2087 1621/1781 1813/2005 1344/1472 1472/1457 2069/2112 1479/1472 # ШЩЪЫЬЭЮЯ
0430 1139/1139 1173/1265 1088/1259 747/853 1195/1300 1139/1139 1370/1452 939/1018 # абвгдежз
0438 1144/1259 1144/1259 896/1025 1195/1301 1408/1515 1131/1237 1139/1251 1109/1237 # ийклмноп
0440 1139/1251 1024/1139 938/1003 1024/1139 1685/1792 1024/1139 1173/1259 1067/1189 # рстуфхцч
0448 1643/1707 1685/1728 1280/1493 1472/1749 1067/1259 1045/1131 1536/1749 1109/1195 # шщъыьэюя
0450 1139/1139 1139/1139 1139/1251 747/853 1045/1131 1024/1139 455/569 569/576 # ѐёђѓєѕії
0458 455/569 1856/1984 1664/1856 1139/1251 896/1025 1144/1259 1024/1139 1131/1237 # јљњћќѝўџ
0472 1593/1593 1139/1251 # Ѳѳ
0490 1001/997 842/915 # Ґґ
1e80 1933/1933 1479/1593 1933/1933 1479/1593 1933/1933 1479/1593 # ẀẁẂẃẄẅ
1ef2 1366/1366 1024/1139 # Ỳỳ
2010 682/682 682/682 # ‐‑
2013 1139/1139 2048/2048 2048/2048 # –—―
2017 1131/1131 455/569 455/569 455/569 455/569 682/1024 682/1024 682/1024 # ‗‘’‚‛“”„
2020 1139/1139 1139/1139 717/717 # †‡•
2026 2048/2048 # …
2030 2048/2048 # ‰
2032 384/491 725/981 # ′″
2039 682/682 682/682 # ‹›
203c 1024/1237 # ‼
203e 682/682 # ‾
2044 342/342 # ⁄
207f 747/811 # ⁿ
20a3 1139/1139 1139/1139 # ₣₤
20a7 2240/2240 # ₧
20ac 1139/1139 # €
2105 1813/1813 # ℅
2113 662/1001 # ℓ
2116 2197/2283 # №
2122 2048/2048 # ™
2126 1573/1573 # Ω
212e 1229/1229 # ℮
215b 1708/1708 1708/1708 1708/1708 1708/1708 # ⅛⅜⅝⅞
