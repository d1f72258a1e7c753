# record --with-speed -800 0 -5 0 8 0 0
current_a,current_b,current_c,angle,target_d,target_q
0,0,0,10430,0,-8192
-720,768,-64,10013,0,-8192
112,-176,48,9596,0,-8192
912,-1088,192,9179,0,-8192
1632,-2000,368,8762,0,-8192
2288,-2912,624,8344,0,-8192
2864,-3808,944,7927,0,-8192
3344,-4672,1328,7510,0,-8192
3728,-5536,1808,7093,0,-8192
4032,-6368,2336,6675,0,-8192
4176,-7072,2896,6258,0,-8192
4160,-7568,3408,5841,0,-8192
4000,-7872,3872,5424,0,-8192
3776,-8032,4272,5007,0,-8192
3504,-8112,4624,4589,0,-8192
3200,-8128,4944,4172,0,-8192
2880,-8112,5232,3755,0,-8192
2560,-8064,5504,3338,0,-8192
2240,-7984,5744,2921,0,-8192
1920,-7904,5984,2503,0,-8192
1584,-7792,6208,2086,0,-8192
1264,-7680,6416,1669,0,-8192
928,-7552,6624,1252,0,-8192
608,-7424,6816,834,0,-8192
272,-7264,6992,417,0,-8192
-48,-7104,7152,0,0,-8192
-368,-6928,7312,65119,0,-8192
-704,-6752,7456,64702,0,-8192
-1024,-6560,7584,64284,0,-8192
-1344,-6352,7696,63867,0,-8192
-1680,-6128,7808,63450,0,-8192
-2000,-5904,7904,63033,0,-8192
-2304,-5680,7984,62615,0,-8192
-2624,-5440,8064,62198,0,-8192
-2928,-5184,8128,61781,0,-8192
-3232,-4928,8160,61364,0,-8192
-3536,-4656,8192,60947,0,-8192
-3824,-4384,8208,60529,0,-8192
-4112,-4112,8224,60112,0,-8192
-4384,-3824,8208,59695,0,-8192
-4656,-3536,8192,59278,0,-8192
-4928,-3232,8160,58861,0,-8192
-5184,-2928,8112,58443,0,-8192
-5440,-2608,8048,58026,0,-8192
-5680,-2304,7984,57609,0,-8192
-5920,-1984,7904,57192,0,-8192
-6128,-1664,7792,56774,0,-8192
-6352,-1344,7680,56357,0,-8192
-6544,-1024,7568,55940,0,-8192
-6736,-688,7424,55523,0,-8192
-6928,-368,7280,55106,0,-8192
-7088,-32,7136,54688,0,-8192
-7248,288,6960,54271,0,-8192
-7392,624,6784,53854,0,-8192
-7536,944,6592,53437,0,-8192
-7648,1264,6384,53020,0,-8192
-7760,1584,6176,52602,0,-8192
-7872,1904,5952,52185,0,-8192
-7952,2224,5728,51768,0,-8192
-8032,2544,5488,51351,0,-8192
-8096,2848,5232,50933,0,-8192
-8144,3152,4976,50516,0,-8192
-8176,3456,4720,50099,0,-8192
-8192,3744,4448,49682,0,-8192
-8208,4032,4160,49265,0,-8192
-8192,4320,3888,48847,0,-8192
-8176,4592,3584,48430,0,-8192
-8160,4864,3296,48013,0,-8192
-8112,5120,2992,47596,0,-8192
-8048,5376,2688,47179,0,-8192
-7984,5616,2368,46761,0,-8192
-7904,5856,2048,46344,0,-8192
-7808,6080,1728,45927,0,-8192
-7696,6288,1408,45510,0,-8192
-7584,6496,1088,45092,0,-8192
-7456,6688,768,44675,0,-8192
-7312,6864,432,44258,0,-8192
-7152,7040,112,43841,0,-8192
-6992,7200,-224,43424,0,-8192
-6816,7360,-544,43006,0,-8192
-6624,7504,-864,42589,0,-8192
-6432,7616,-1200,42172,0,-8192
-6208,7744,-1520,41755,0,-8192
-6000,7840,-1840,41338,0,-8192
-5776,7920,-2160,40920,0,-8192
-5536,8000,-2480,40503,0,-8192
-5280,8064,-2784,40086,0,-8192
-5024,8112,-3088,39669,0,-8192
-4768,8160,-3392,39251,0,-8192
-4496,8192,-3680,38834,0,-8192
-4224,8192,-3968,38417,0,-8192
-3936,8192,-4256,38000,0,-8192
-3648,8176,-4544,37583,0,-8192
-3344,8160,-4800,37165,0,-8192
-3056,8112,-5072,36748,0,-8192
-2736,8064,-5328,36331,0,-8192
-2432,8000,-5568,35914,0,-8192
-2112,7920,-5792,35497,0,-8192
-1792,7824,-6032,35079,0,-8192
-1472,7712,-6240,34662,0,-8192
-1152,7600,-6448,34245,0,13107
-832,7472,-6640,33828,0,13107
-448,4720,-4256,33410,0,13107
-192,2096,-1888,32993,0,13107
-80,-384,464,32576,0,13107
-112,-2720,2832,32159,0,13107
-336,-4864,5200,31742,0,13107
-800,-6800,7584,31324,0,13107
-1392,-8048,9440,30907,0,13107
-2064,-8672,10736,30490,0,13107
-2768,-8848,11616,30073,0,13107
-3456,-8736,12192,29655,0,13107
-4096,-8464,12560,29238,0,13107
-4688,-8096,12784,28821,0,13107
-5248,-7680,12928,28404,0,13107
-5760,-7248,13008,27987,0,13107
-6256,-6800,13056,27569,0,13107
-6736,-6336,13072,27152,0,13107
-7184,-5856,13040,26735,0,13107
-7616,-5392,13008,26318,0,13107
-8048,-4912,12944,25901,0,13107
-8448,-4416,12864,25483,0,13107
-8832,-3920,12752,25066,0,13107
-9216,-3424,12640,24649,0,13107
-9584,-2912,12496,24232,0,13107
-9936,-2400,12336,23814,0,13107
-10256,-1888,12144,23397,0,13107
-10576,-1376,11936,22980,0,13107
-10880,-848,11728,22563,0,13107
-11152,-320,11488,22146,0,13107
-11424,192,11232,21728,0,13107
-11664,720,10960,21311,0,13107
-11888,1232,10656,20894,0,13107
-12096,1744,10352,20477,0,13107
-12288,2272,10016,20060,0,13107
-12464,2784,9680,19642,0,13107
-12608,3280,9328,19225,0,13107
-12736,3792,8944,18808,0,13107
-12848,4288,8560,18391,0,13107
-12944,4784,8160,17973,0,13107
-13008,5264,7744,17556,0,13107
-13056,5728,7328,17139,0,13107
-13088,6192,6880,16722,0,13107
-13088,6656,6432,16305,0,13107
-13072,7104,5968,15887,0,13107
-13040,7536,5504,15470,0,13107
-12976,7952,5024,15053,0,13107
-12896,8368,4544,14636,0,13107
-12800,8752,4048,14219,0,13107
-12688,9136,3552,13801,0,13107
-12544,9504,3040,13384,0,13107
-12384,9856,2528,12967,0,13107
-12208,10208,2016,12550,0,13107
-12016,10528,1488,12132,0,13107
-11792,10832,976,11715,0,13107
-11568,11104,448,11298,0,13107
-11312,11376,-64,10881,0,13107
-11024,11632,-592,10464,0,13107
-10736,11856,-1120,10046,0,13107
-10432,12064,-1632,9629,0,13107
-10112,12256,-2160,9212,0,13107
-9776,12432,-2672,8795,0,13107
-9408,12592,-3184,8378,0,13107
-9040,12736,-3680,7960,0,13107
-8656,12848,-4192,7543,0,13107
-8256,12928,-4672,7126,0,13107
-7840,13008,-5152,6709,0,13107
-7424,13056,-5632,6291,0,13107
-6976,13088,-6112,5874,0,13107
-6528,13104,-6560,5457,0,13107
-6080,13088,-7008,5040,0,13107
-5616,13056,-7456,4623,0,13107
-5136,13008,-7872,4205,0,13107
-4640,12928,-8288,3788,0,13107
-4144,12832,-8688,3371,0,13107
-3648,12720,-9072,2954,0,13107
-3152,12592,-9440,2537,0,13107
-2640,12432,-9792,2119,0,13107
-2112,12256,-10144,1702,0,13107
-1600,12064,-10464,1285,0,13107
-1072,11840,-10768,868,0,13107
-560,11616,-11056,450,0,13107
-32,11360,-11328,33,0,13107
496,11088,-11584,65152,0,13107
1008,10800,-11824,64735,0,13107
1536,10512,-12032,64318,0,13107
2048,10176,-12240,63900,0,13107
2560,9840,-12416,63483,0,13107
3072,9488,-12576,63066,0,13107
3584,9120,-12704,62649,0,13107
4096,8736,-12832,62232,0,13107
4576,8336,-12928,61814,0,13107
5072,7936,-12992,61397,0,13107
5552,7504,-13056,60980,0,13107
6016,7072,-13088,60563,0,13107
6480,6624,-13104,60145,0,13107
6928,6160,-13088,59728,0,13107
7376,5696,-13072,59311,0,13107
7792,5232,-13024,58894,0,13107
8208,4736,-12944,58477,0,13107
8608,4240,-12864,58059,0,0
9008,3744,-12752,57642,0,0
8192,3120,-11312,57225,0,0
7360,2560,-9936,56808,0,0
6544,2048,-8592,56390,0,0
5744,1552,-7296,55973,0,0
4928,1104,-6032,55556,0,0
4128,704,-4832,55139,0,0
3312,368,-3680,54722,0,0
2464,112,-2576,54304,0,0
1664,-64,-1600,53887,0,0
1072,-160,-912,53470,0,0
656,-160,-496,53053,0,0
384,-128,-256,52636,0,0
224,-96,-144,52218,0,0
128,-48,-80,51801,0,0
80,-16,-64,51384,0,0
48,16,-48,50967,0,0
32,32,-48,50549,0,0
16,32,-48,50132,0,0
16,32,-64,49715,0,0
16,32,-64,49298,0,0
16,32,-64,48881,0,0
16,32,-64,48463,0,0
32,32,-64,48046,0,0
32,32,-64,47629,0,0
32,32,-64,47212,0,0
32,32,-48,46795,0,0
32,32,-48,46377,0,0
32,16,-48,45960,0,0
32,16,-48,45543,0,0
32,16,-48,45126,0,0
32,16,-48,44708,0,0
32,16,-48,44291,0,0
32,16,-48,43874,0,0
32,0,-32,43457,0,0
32,0,-32,43040,0,0
32,0,-32,42622,0,0
32,0,-32,42205,0,0
32,0,-32,41788,0,0
32,0,-32,41371,0,0
32,0,-32,40954,0,0
32,0,-32,40536,0,0
32,0,-32,40119,0,0
32,0,-32,39702,0,0
32,0,-16,39285,0,0
32,-16,-16,38867,0,0
32,-16,-16,38450,0,0
32,-16,-16,38033,0,0
32,-16,-16,37616,0,0
16,0,-16,37199,0,0
16,0,-16,36781,0,0
16,-16,-16,36364,0,0
32,-16,-16,35947,0,0
32,-16,-16,35530,0,0
16,-16,-16,35113,0,0
16,-16,0,34695,0,0
16,-16,0,34278,0,0
16,-16,0,33861,0,0
16,-16,0,33444,0,0
16,-16,0,33026,0,0
16,-16,0,32609,0,0
16,-16,0,32192,0,0
16,-16,0,31775,0,0
16,-16,0,31358,0,0
16,-16,0,30940,0,0
16,-16,0,30523,0,0
16,0,0,30106,0,0
16,0,0,29689,0,0
16,-16,0,29272,0,0
16,-16,0,28854,0,0
16,-16,0,28437,0,0
16,-16,0,28020,0,0
0,-16,0,27603,0,0
0,0,0,27185,0,0
0,0,0,26768,0,0
0,-16,0,26351,0,0
16,-16,0,25934,0,0
16,-16,0,25517,0,0
0,-16,0,25099,0,0
0,-16,0,24682,0,0
0,-16,16,24265,0,0
0,-16,16,23848,0,0
0,0,0,23430,0,0
0,0,0,23013,0,0
0,0,0,22596,0,0
0,-16,0,22179,0,0
0,-16,0,21762,0,0
0,-16,0,21344,0,0
0,-16,0,20927,0,0
0,0,0,20510,0,0
0,0,16,20093,0,0
0,0,16,19676,0,0
0,0,16,19258,0,0
0,0,0,18841,0,0
0,0,0,18424,0,0
0,0,0,18007,0,0
0,-16,16,17589,0,0
0,-16,16,17172,0,0
0,0,0,16755,0,0
