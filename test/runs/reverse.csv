# record -800 0 -5 0 8 0 0
current_a,current_b,current_c,angle,target_d,target_q
0,0,0,10430,0,-8192
848,-880,32,10013,0,-8192
1632,-1744,128,9596,0,-8192
2192,-2432,240,9179,0,-8192
2608,-2992,384,8762,0,-8192
2896,-3440,544,8344,0,-8192
3088,-3824,736,7927,0,-8192
3216,-4144,928,7510,0,-8192
3280,-4432,1136,7093,0,-8192
3296,-4672,1360,6675,0,-8192
3280,-4880,1600,6258,0,-8192
3216,-5056,1840,5841,0,-8192
3136,-5216,2080,5424,0,-8192
3040,-5360,2320,5007,0,-8192
2912,-5472,2576,4589,0,-8192
2768,-5584,2816,4172,0,-8192
2592,-5664,3072,3755,0,-8192
2432,-5744,3312,3338,0,-8192
2240,-5808,3568,2921,0,-8192
2032,-5840,3808,2503,0,-8192
1808,-5872,4048,2086,0,-8192
1584,-5872,4288,1669,0,-8192
1360,-5872,4512,1252,0,-8192
1120,-5856,4736,834,0,-8192
864,-5824,4960,417,0,-8192
608,-5776,5168,0,0,-8192
336,-5712,5376,65119,0,-8192
80,-5632,5568,64702,0,-8192
-208,-5552,5744,64284,0,-8192
-480,-5440,5920,63867,0,-8192
-768,-5328,6080,63450,0,-8192
-1040,-5200,6240,63033,0,-8192
-1328,-5056,6384,62615,0,-8192
-1616,-4896,6512,62198,0,-8192
-1904,-4720,6624,61781,0,-8192
-2192,-4544,6736,61364,0,-8192
-2480,-4352,6832,60947,0,-8192
-2768,-4160,6912,60529,0,-8192
-3040,-3936,6976,60112,0,-8192
-3328,-3712,7040,59695,0,-8192
-3600,-3488,7072,59278,0,-8192
-3872,-3248,7104,58861,0,-8192
-4128,-2992,7120,58443,0,-8192
-4400,-2736,7120,58026,0,-8192
-4640,-2464,7104,57609,0,-8192
-4896,-2192,7088,57192,0,-8192
-5136,-1904,7040,56774,0,-8192
-5360,-1632,6992,56357,0,-8192
-5584,-1328,6928,55940,0,-8192
-5808,-1040,6848,55523,0,-8192
-6016,-736,6752,55106,0,-8192
-6208,-432,6640,54688,0,-8192
-6384,-128,6512,54271,0,-8192
-6560,176,6384,53854,0,-8192
-6720,480,6240,53437,0,-8192
-6880,800,6080,53020,0,-8192
-7024,1104,5920,52602,0,-8192
-7152,1424,5728,52185,0,-8192
-7264,1728,5536,51768,0,-8192
-7360,2032,5344,51351,0,-8192
-7456,2336,5120,50933,0,-8192
-7536,2640,4896,50516,0,-8192
-7600,2944,4672,50099,0,-8192
-7664,3232,4416,49682,0,-8192
-7696,3520,4176,49265,0,-8192
-7728,3808,3904,48847,0,-8192
-7728,4096,3648,48430,0,-8192
-7728,4368,3360,48013,0,-8192
-7712,4624,3088,47596,0,-8192
-7696,4896,2800,47179,0,-8192
-7648,5136,2496,46761,0,-8192
-7600,5392,2208,46344,0,-8192
-7520,5616,1904,45927,0,-8192
-7440,5856,1584,45510,0,-8192
-7344,6064,1280,45092,0,-8192
-7232,6272,960,44675,0,-8192
-7120,6464,656,44258,0,-8192
-6992,6656,320,43841,0,-8192
-6848,6832,0,43424,0,-8192
-6688,6992,-320,43006,0,-8192
-6512,7152,-640,42589,0,-8192
-6336,7296,-960,42172,0,-8192
-6144,7424,-1280,41755,0,-8192
-5936,7536,-1584,41338,0,-8192
-5728,7632,-1904,40920,0,-8192
-5504,7728,-2224,40503,0,-8192
-5280,7808,-2528,40086,0,-8192
-5024,7872,-2848,39669,0,-8192
-4784,7936,-3152,39251,0,-8192
-4528,7968,-3440,38834,0,-8192
-4256,7984,-3728,38417,0,-8192
-3984,8000,-4016,38000,0,-8192
-3696,8000,-4304,37583,0,-8192
-3408,8000,-4576,37165,0,-8192
-3120,7968,-4848,36748,0,-8192
-2816,7920,-5104,36331,0,-8192
-2512,7872,-5344,35914,0,-8192
-2208,7808,-5600,35497,0,-8192
-1888,7712,-5824,35079,0,-8192
-1584,7632,-6048,34662,0,-8192
-1264,7520,-6256,34245,0,13107
-720,4704,-3984,33828,0,13107
-256,2016,-1760,33410,0,13107
112,-576,464,32993,0,13107
400,-3040,2640,32576,0,13107
512,-4976,4480,32159,0,13107
448,-6368,5920,31742,0,13107
288,-7344,7072,31324,0,13107
16,-8000,8000,30907,0,13107
-336,-8416,8752,30490,0,13107
-736,-8656,9392,30073,0,13107
-1168,-8736,9920,29655,0,13107
-1632,-8720,10352,29238,0,13107
-2128,-8608,10736,28821,0,13107
-2624,-8416,11040,28404,0,13107
-3136,-8176,11312,27987,0,13107
-3648,-7888,11536,27569,0,13107
-4176,-7552,11728,27152,0,13107
-4688,-7184,11872,26735,0,13107
-5184,-6800,11984,26318,0,13107
-5696,-6384,12080,25901,0,13107
-6192,-5952,12128,25483,0,13107
-6672,-5488,12160,25066,0,13107
-7136,-5024,12160,24649,0,13107
-7584,-4544,12128,24232,0,13107
-8032,-4032,12080,23814,0,13107
-8464,-3536,11984,23397,0,13107
-8880,-3008,11888,22980,0,13107
-9264,-2496,11744,22563,0,13107
-9648,-1952,11600,22146,0,13107
-10000,-1424,11408,21728,0,13107
-10336,-880,11216,21311,0,13107
-10656,-336,10976,20894,0,13107
-10944,208,10736,20477,0,13107
-11216,752,10464,20060,0,13107
-11472,1296,10176,19642,0,13107
-11712,1840,9856,19225,0,13107
-11920,2384,9536,18808,0,13107
-12096,2928,9184,18391,0,13107
-12272,3456,8816,17973,0,13107
-12400,3968,8432,17556,0,13107
-12528,4496,8032,17139,0,13107
-12624,5008,7616,16722,0,13107
-12688,5504,7184,16305,0,13107
-12736,6000,6736,15887,0,13107
-12752,6464,6288,15470,0,13107
-12752,6944,5808,15053,0,13107
-12736,7392,5328,14636,0,13107
-12688,7840,4848,14219,0,13107
-12608,8272,4336,13801,0,13107
-12512,8688,3840,13384,0,13107
-12400,9072,3328,12967,0,13107
-12256,9456,2800,12550,0,13107
-12096,9824,2272,12132,0,13107
-11920,10176,1744,11715,0,13107
-11712,10512,1200,11298,0,13107
-11488,10816,672,10881,0,13107
-11248,11104,144,10464,0,13107
-10976,11376,-400,10046,0,13107
-10704,11632,-944,9629,0,13107
-10384,11872,-1472,9212,0,13107
-10064,12080,-2016,8795,0,13107
-9728,12272,-2544,8378,0,13107
-9376,12432,-3056,7960,0,13107
-9008,12576,-3584,7543,0,13107
-8608,12704,-4096,7126,0,13107
-8208,12816,-4608,6709,0,13107
-7792,12896,-5104,6291,0,13107
-7360,12944,-5600,5874,0,13107
-6912,12992,-6080,5457,0,13107
-6464,13008,-6544,5040,0,13107
-5984,12992,-7008,4623,0,13107
-5520,12960,-7456,4205,0,13107
-5024,12912,-7888,3788,0,13107
-4544,12848,-8304,3371,0,13107
-4032,12752,-8720,2954,0,13107
-3520,12624,-9104,2537,0,13107
-3008,12496,-9488,2119,0,13107
-2480,12320,-9840,1702,0,13107
-1968,12144,-10192,1285,0,13107
-1440,11952,-10512,868,0,13107
-896,11728,-10832,450,0,13107
-368,11488,-11120,33,0,13107
160,11232,-11392,65152,0,13107
688,10944,-11648,64735,0,13107
1232,10656,-11872,64318,0,13107
1760,10336,-12096,63900,0,13107
2272,10000,-12288,63483,0,13107
2800,9664,-12464,63066,0,13107
3312,9296,-12608,62649,0,13107
3824,8912,-12736,62232,0,13107
4336,8528,-12864,61814,0,13107
4832,8112,-12944,61397,0,13107
5328,7696,-13008,60980,0,13107
5808,7248,-13056,60563,0,13107
6272,6816,-13088,60145,0,13107
6736,6352,-13088,59728,0,13107
7184,5888,-13072,59311,0,13107
7632,5408,-13024,58894,0,13107
8048,4912,-12976,58477,0,13107
8464,4432,-12880,58059,0,0
7728,3712,-11440,57642,0,0
7024,3008,-10048,57225,0,0
6352,2320,-8688,56808,0,0
5696,1664,-7360,56390,0,0
5056,1008,-6064,55973,0,0
4416,400,-4816,55556,0,0
3776,-160,-3616,55139,0,0
3264,-592,-2688,54722,0,0
2864,-896,-1968,54304,0,0
2544,-1136,-1424,53887,0,0
2288,-1296,-992,53470,0,0
2064,-1424,-640,53053,0,0
1872,-1504,-384,52636,0,0
1712,-1552,-160,52218,0,0
1568,-1584,16,51801,0,0
1440,-1600,160,51384,0,0
1312,-1600,288,50967,0,0
1200,-1584,384,50549,0,0
1104,-1568,480,50132,0,0
992,-1552,544,49715,0,0
912,-1520,608,49298,0,0
816,-1472,656,48881,0,0
736,-1440,704,48463,0,0
640,-1392,752,48046,0,0
576,-1344,784,47629,0,0
496,-1296,800,47212,0,0
416,-1248,832,46795,0,0
352,-1200,848,46377,0,0
288,-1152,864,45960,0,0
240,-1104,864,45543,0,0
176,-1056,880,45126,0,0
112,-992,880,44708,0,0
64,-944,880,44291,0,0
16,-896,880,43874,0,0
-32,-848,864,43457,0,0
-64,-800,864,43040,0,0
-112,-736,848,42622,0,0
-144,-704,848,42205,0,0
-192,-640,832,41788,0,0
-208,-608,816,41371,0,0
-240,-560,800,40954,0,0
-272,-512,784,40536,0,0
-304,-464,768,40119,0,0
-320,-432,736,39702,0,0
-336,-384,720,39285,0,0
-352,-352,704,38867,0,0
-368,-304,672,38450,0,0
-384,-272,656,38033,0,0
-400,-240,624,37616,0,0
-400,-208,608,37199,0,0
-416,-176,576,36781,0,0
-416,-144,560,36364,0,0
-416,-112,528,35947,0,0
-432,-80,512,35530,0,0
-432,-48,480,35113,0,0
-416,-32,448,34695,0,0
-432,0,432,34278,0,0
-416,16,400,33861,0,0
-416,32,384,33444,0,0
-416,48,368,33026,0,0
-400,80,336,32609,0,0
-400,96,320,32192,0,0
-400,96,288,31775,0,0
-384,112,272,31358,0,0
-384,128,240,30940,0,0
-368,144,224,30523,0,0
-352,160,208,30106,0,0
-352,160,192,29689,0,0
-336,176,160,29272,0,0
-320,176,144,28854,0,0
-320,192,128,28437,0,0
-304,192,112,28020,0,0
-288,192,96,27603,0,0
-288,192,80,27185,0,0
-272,192,64,26768,0,0
-256,208,48,26351,0,0
-240,208,48,25934,0,0
-224,208,32,25517,0,0
-224,208,16,25099,0,0
-208,208,0,24682,0,0
-192,208,0,24265,0,0
-176,192,-16,23848,0,0
-176,192,-32,23430,0,0
-160,192,-32,23013,0,0
-160,192,-48,22596,0,0
-144,192,-48,22179,0,0
-128,192,-64,21762,0,0
-112,176,-64,21344,0,0
-112,176,-64,20927,0,0
-96,176,-80,20510,0,0
-96,160,-80,20093,0,0
-80,160,-80,19676,0,0
-80,160,-80,19258,0,0
-64,160,-96,18841,0,0
-48,144,-96,18424,0,0
-48,144,-96,18007,0,0
-48,128,-96,17589,0,0
-32,128,-96,17172,0,0
-32,128,-96,16755,0,0
