# record -800 0 -5 0 8 0 0
current_a,current_b,current_c,angle,target_d,target_q
0,0,0,10430,0,-8192
848,-880,32,10013,0,-8192
1648,-1760,128,9596,0,-8192
2256,-2496,256,9179,0,-8192
2688,-3088,400,8762,0,-8192
3008,-3568,576,8344,0,-8192
3216,-3968,768,7927,0,-8192
3344,-4304,976,7510,0,-8192
3408,-4592,1184,7093,0,-8192
3424,-4832,1424,6675,0,-8192
3392,-5056,1648,6258,0,-8192
3328,-5232,1904,5841,0,-8192
3248,-5392,2144,5424,0,-8192
3136,-5520,2400,5007,0,-8192
2992,-5648,2656,4589,0,-8192
2848,-5744,2896,4172,0,-8192
2672,-5824,3152,3755,0,-8192
2496,-5904,3408,3338,0,-8192
2288,-5952,3664,2921,0,-8192
2080,-5984,3904,2503,0,-8192
1856,-6000,4144,2086,0,-8192
1632,-6016,4384,1669,0,-8192
1392,-6000,4608,1252,0,-8192
1136,-5984,4848,834,0,-8192
880,-5936,5056,417,0,-8192
608,-5888,5264,0,0,-8192
352,-5808,5472,65119,0,-8192
64,-5728,5664,64702,0,-8192
-208,-5648,5840,64284,0,-8192
-496,-5536,6016,63867,0,-8192
-768,-5408,6176,63450,0,-8192
-1072,-5264,6336,63033,0,-8192
-1360,-5120,6480,62615,0,-8192
-1648,-4960,6608,62198,0,-8192
-1936,-4784,6720,61781,0,-8192
-2224,-4608,6832,61364,0,-8192
-2512,-4400,6912,60947,0,-8192
-2800,-4208,6992,60529,0,-8192
-3088,-3984,7056,60112,0,-8192
-3360,-3760,7120,59695,0,-8192
-3632,-3520,7152,59278,0,-8192
-3920,-3264,7184,58861,0,-8192
-4176,-3008,7184,58443,0,-8192
-4432,-2752,7184,58026,0,-8192
-4688,-2480,7184,57609,0,-8192
-4944,-2208,7152,57192,0,-8192
-5184,-1920,7104,56774,0,-8192
-5408,-1632,7040,56357,0,-8192
-5632,-1344,6976,55940,0,-8192
-5856,-1040,6896,55523,0,-8192
-6064,-736,6800,55106,0,-8192
-6256,-432,6688,54688,0,-8192
-6432,-128,6560,54271,0,-8192
-6608,192,6416,53854,0,-8192
-6768,496,6272,53437,0,-8192
-6928,800,6112,53020,0,-8192
-7072,1120,5952,52602,0,-8192
-7184,1424,5760,52185,0,-8192
-7312,1744,5568,51768,0,-8192
-7408,2048,5360,51351,0,-8192
-7504,2352,5136,50933,0,-8192
-7584,2656,4912,50516,0,-8192
-7648,2960,4688,50099,0,-8192
-7696,3248,4432,49682,0,-8192
-7728,3552,4176,49265,0,-8192
-7760,3824,3920,48847,0,-8192
-7760,4112,3648,48430,0,-8192
-7760,4384,3376,48013,0,-8192
-7744,4656,3088,47596,0,-8192
-7712,4912,2800,47179,0,-8192
-7680,5168,2512,46761,0,-8192
-7616,5408,2208,46344,0,-8192
-7552,5648,1904,45927,0,-8192
-7456,5872,1584,45510,0,-8192
-7376,6096,1280,45092,0,-8192
-7264,6288,960,44675,0,-8192
-7136,6496,640,44258,0,-8192
-7008,6672,320,43841,0,-8192
-6864,6848,0,43424,0,-8192
-6704,7024,-320,43006,0,-8192
-6528,7168,-640,42589,0,-8192
-6352,7312,-960,42172,0,-8192
-6144,7440,-1280,41755,0,-8192
-5952,7552,-1600,41338,0,-8192
-5744,7664,-1920,40920,0,-8192
-5504,7744,-2240,40503,0,-8192
-5280,7824,-2544,40086,0,-8192
-5040,7888,-2848,39669,0,-8192
-4784,7952,-3152,39251,0,-8192
-4528,7984,-3456,38834,0,-8192
-4256,8000,-3744,38417,0,-8192
-3984,8016,-4032,38000,0,-8192
-3696,8016,-4320,37583,0,-8192
-3424,8000,-4592,37165,0,-8192
-3120,7984,-4848,36748,0,-8192
-2816,7936,-5120,36331,0,-8192
-2512,7872,-5360,35914,0,-8192
-2208,7808,-5600,35497,0,-8192
-1888,7728,-5840,35079,0,-8192
-1584,7632,-6064,34662,0,-8192
-1264,7536,-6272,34245,0,13107
-720,4720,-4000,33828,0,13107
-256,2016,-1760,33410,0,13107
96,-560,448,32993,0,13107
352,-3008,2656,32576,0,13107
464,-5264,4800,32159,0,13107
416,-6880,6464,31742,0,13107
208,-8000,7792,31324,0,13107
-80,-8752,8832,30907,0,13107
-464,-9216,9680,30490,0,13107
-896,-9472,10368,30073,0,13107
-1376,-9552,10928,29655,0,13107
-1872,-9520,11392,29238,0,13107
-2400,-9376,11776,28821,0,13107
-2944,-9152,12080,28404,0,13107
-3488,-8864,12352,27987,0,13107
-4032,-8528,12560,27569,0,13107
-4576,-8160,12720,27152,0,13107
-5104,-7744,12848,26735,0,13107
-5648,-7296,12944,26318,0,13107
-6176,-6832,13008,25901,0,13107
-6672,-6352,13040,25483,0,13107
-7184,-5856,13040,25066,0,13107
-7664,-5344,12992,24649,0,13107
-8128,-4800,12944,24232,0,13107
-8592,-4272,12848,23814,0,13107
-9024,-3712,12736,23397,0,13107
-9440,-3168,12592,22980,0,13107
-9840,-2608,12432,22563,0,13107
-10208,-2032,12240,22146,0,13107
-10560,-1456,12032,21728,0,13107
-10896,-896,11792,21311,0,13107
-11216,-320,11536,20894,0,13107
-11504,256,11248,20477,0,13107
-11776,832,10944,20060,0,13107
-12032,1392,10624,19642,0,13107
-12256,1968,10288,19225,0,13107
-12448,2528,9920,18808,0,13107
-12624,3072,9552,18391,0,13107
-12768,3616,9152,17973,0,13107
-12896,4160,8736,17556,0,13107
-13008,4704,8304,17139,0,13107
-13088,5216,7872,16722,0,13107
-13136,5728,7408,16305,0,13107
-13168,6240,6944,15887,0,13107
-13184,6720,6464,15470,0,13107
-13168,7200,5968,15053,0,13107
-13120,7664,5456,14636,0,13107
-13056,8112,4960,14219,0,13107
-12976,8544,4432,13801,0,13107
-12864,8960,3904,13384,0,13107
-12720,9360,3376,12967,0,13107
-12576,9728,2832,12550,0,13107
-12400,10096,2288,12132,0,13107
-12192,10448,1744,11715,0,13107
-11984,10784,1200,11298,0,13107
-11744,11088,656,10881,0,13107
-11472,11376,96,10464,0,13107
-11200,11648,-448,10046,0,13107
-10896,11888,-992,9629,0,13107
-10576,12112,-1536,9212,0,13107
-10240,12320,-2080,8795,0,13107
-9888,12512,-2624,8378,0,13107
-9520,12672,-3152,7960,0,13107
-9136,12816,-3680,7543,0,13107
-8736,12928,-4208,7126,0,13107
-8320,13024,-4720,6709,0,13107
-7888,13104,-5216,6291,0,13107
-7440,13152,-5712,5874,0,13107
-6992,13184,-6208,5457,0,13107
-6528,13200,-6672,5040,0,13107
-6048,13184,-7136,4623,0,13107
-5552,13136,-7584,4205,0,13107
-5056,13072,-8016,3788,0,13107
-4560,13008,-8448,3371,0,13107
-4048,12896,-8848,2954,0,13107
-3536,12768,-9232,2537,0,13107
-3008,12624,-9616,2119,0,13107
-2480,12464,-9984,1702,0,13107
-1952,12272,-10320,1285,0,13107
-1408,12064,-10640,868,0,13107
-880,11840,-10944,450,0,13107
-336,11584,-11248,33,0,13107
192,11312,-11504,65152,0,13107
736,11040,-11760,64735,0,13107
1264,10736,-12000,64318,0,13107
1792,10416,-12208,63900,0,13107
2320,10064,-12400,63483,0,13107
2848,9712,-12560,63066,0,13107
3376,9344,-12720,62649,0,13107
3888,8960,-12848,62232,0,13107
4400,8560,-12960,61814,0,13107
4896,8144,-13040,61397,0,13107
5376,7728,-13104,60980,0,13107
5872,7280,-13152,60563,0,13107
6336,6832,-13168,60145,0,13107
6800,6368,-13168,59728,0,13107
7248,5904,-13152,59311,0,13107
7680,5408,-13104,58894,0,13107
8112,4928,-13040,58477,0,13107
8528,4432,-12944,58059,0,0
7792,3712,-11504,57642,0,0
7088,3024,-10112,57225,0,0
6400,2352,-8736,56808,0,0
5728,1696,-7424,56390,0,0
5040,1088,-6128,55973,0,0
4368,512,-4896,55556,0,0
3680,0,-3680,55139,0,0
2992,-448,-2544,54722,0,0
2464,-768,-1696,54304,0,0
2048,-1008,-1040,53887,0,0
1712,-1168,-544,53470,0,0
1456,-1280,-176,53053,0,0
1232,-1344,112,52636,0,0
1056,-1376,320,52218,0,0
896,-1376,496,51801,0,0
752,-1376,624,51384,0,0
640,-1360,720,50967,0,0
528,-1328,800,50549,0,0
448,-1296,848,50132,0,0
352,-1248,896,49715,0,0
272,-1216,928,49298,0,0
208,-1152,960,48881,0,0
144,-1104,976,48463,0,0
80,-1056,976,48046,0,0
16,-992,976,47629,0,0
-32,-944,976,47212,0,0
-96,-880,976,46795,0,0
-128,-832,960,46377,0,0
-176,-784,960,45960,0,0
-224,-720,944,45543,0,0
-256,-672,928,45126,0,0
-288,-624,896,44708,0,0
-304,-576,880,44291,0,0
-336,-528,864,43874,0,0
-368,-464,832,43457,0,0
-384,-432,816,43040,0,0
-416,-384,784,42622,0,0
-432,-336,768,42205,0,0
-432,-304,736,41788,0,0
-448,-256,704,41371,0,0
-464,-224,688,40954,0,0
-464,-192,656,40536,0,0
-480,-144,624,40119,0,0
-480,-128,608,39702,0,0
-480,-80,576,39285,0,0
-480,-64,544,38867,0,0
-480,-32,512,38450,0,0
-480,0,480,38033,0,0
-480,16,464,37616,0,0
-480,48,432,37199,0,0
-464,64,400,36781,0,0
-464,80,368,36364,0,0
-464,112,352,35947,0,0
-448,128,320,35530,0,0
-432,128,304,35113,0,0
-432,160,272,34695,0,0
-416,160,256,34278,0,0
-400,176,224,33861,0,0
-400,192,208,33444,0,0
-384,192,192,33026,0,0
-368,208,160,32609,0,0
-352,208,144,32192,0,0
-336,224,128,31775,0,0
-336,224,112,31358,0,0
-320,224,96,30940,0,0
-304,224,64,30523,0,0
-288,224,48,30106,0,0
-272,240,48,29689,0,0
-256,240,32,29272,0,0
-240,240,16,28854,0,0
-240,224,0,28437,0,0
-224,224,-16,28020,0,0
-208,224,-16,27603,0,0
-192,224,-32,27185,0,0
-176,224,-48,26768,0,0
-176,224,-48,26351,0,0
-160,208,-64,25934,0,0
-144,208,-64,25517,0,0
-128,208,-80,25099,0,0
-128,208,-80,24682,0,0
-112,192,-80,24265,0,0
-96,192,-96,23848,0,0
-96,176,-96,23430,0,0
-80,176,-96,23013,0,0
-64,176,-96,22596,0,0
-64,160,-112,22179,0,0
-48,160,-112,21762,0,0
-48,160,-112,21344,0,0
-32,144,-112,20927,0,0
-32,144,-112,20510,0,0
-16,128,-112,20093,0,0
-16,128,-112,19676,0,0
0,112,-112,19258,0,0
0,112,-112,18841,0,0
0,112,-112,18424,0,0
16,96,-112,18007,0,0
16,96,-112,17589,0,0
16,80,-112,17172,0,0
16,80,-96,16755,0,0
