# record 1400 0 2 0 18 0 2
current_a,current_b,current_c,angle,target_d,target_q
0,0,0,10430,0,3277
592,-576,-16,11161,0,3277
1008,-928,-80,11891,0,3277
1280,-1120,-160,12621,0,3277
1472,-1216,-256,13351,0,3277
1568,-1216,-352,14081,0,3277
1600,-1152,-448,14811,0,3277
1600,-1072,-528,15541,0,3277
1552,-944,-592,16271,0,3277
1472,-816,-656,17002,0,3277
1376,-688,-688,17732,0,3277
1264,-544,-720,18462,0,3277
1136,-416,-720,19192,0,3277
992,-288,-704,19922,0,3277
864,-176,-672,20652,0,3277
720,-80,-640,21382,0,3277
576,-16,-576,22112,0,3277
448,64,-512,22843,0,3277
320,112,-416,23573,0,3277
192,144,-336,24303,0,3277
80,144,-240,25033,0,3277
-16,144,-128,25763,0,3277
-112,144,-32,26493,0,3277
-192,96,80,27223,0,3277
-240,64,192,27953,0,3277
-304,0,304,28684,0,3277
-336,-64,400,29414,0,3277
-352,-144,496,30144,0,3277
-352,-240,592,30874,0,3277
-352,-336,688,31604,0,3277
-320,-432,752,32334,0,3277
-288,-544,832,33064,0,3277
-240,-640,880,33794,0,3277
-176,-752,928,34525,0,3277
-96,-864,960,35255,0,3277
-16,-976,992,35985,0,3277
80,-1072,992,36715,0,3277
176,-1168,992,37445,0,3277
304,-1264,976,38175,0,3277
416,-1360,944,38905,0,3277
544,-1440,896,39635,0,3277
672,-1504,832,40366,0,3277
800,-1568,768,41096,0,3277
928,-1616,672,41826,0,3277
1072,-1648,576,42556,0,3277
1200,-1680,480,43286,0,3277
1328,-1680,368,44016,0,3277
1440,-1680,240,44746,0,3277
1568,-1664,96,45476,0,3277
1680,-1632,-32,46207,0,3277
1776,-1600,-192,46937,0,3277
1888,-1536,-336,47667,0,3277
1968,-1472,-496,48397,0,3277
2048,-1392,-656,49127,0,3277
2096,-1280,-816,49857,0,3277
2160,-1184,-976,50587,0,3277
2192,-1056,-1136,51317,0,3277
2224,-928,-1296,52048,0,3277
2240,-800,-1440,52778,0,3277
2240,-640,-1600,53508,0,3277
2224,-480,-1728,54238,0,3277
2192,-320,-1872,54968,0,3277
2144,-144,-2000,55698,0,3277
2080,32,-2112,56428,0,3277
2016,208,-2224,57158,0,3277
1920,400,-2320,57889,0,3277
1824,576,-2400,58619,0,3277
1712,768,-2480,59349,0,3277
1584,944,-2528,60079,0,3277
1456,1120,-2576,60809,0,3277
1296,1312,-2608,61539,0,3277
1136,1472,-2624,62269,0,3277
976,1648,-2624,62999,0,3277
800,1808,-2608,63730,0,3277
624,1968,-2576,64460,0,3277
432,2112,-2544,65190,0,3277
240,2240,-2480,384,0,3277
32,2368,-2400,1114,0,3277
-160,2480,-2304,1844,0,3277
-368,2576,-2208,2574,0,3277
-576,2672,-2096,3304,0,3277
-768,2736,-1968,4035,0,3277
-976,2800,-1824,4765,0,3277
-1168,2832,-1664,5495,0,3277
-1360,2864,-1504,6225,0,3277
-1552,2880,-1328,6955,0,3277
-1728,2880,-1152,7685,0,3277
-1904,2864,-960,8415,0,3277
-2064,2832,-768,9146,0,3277
-2208,2784,-560,9876,0,3277
-2352,2720,-352,10606,0,3277
-2496,2624,-144,11336,0,3277
-2608,2544,64,12066,0,3277
-2720,2432,288,12796,0,3277
-2800,2304,496,13526,0,3277
-2880,2176,704,14256,0,3277
-2944,2016,928,14987,0,3277
-2992,1872,1136,15717,0,3277
-3024,1696,1328,16447,0,3277
-3040,1520,1536,17177,0,3277
-3040,1328,1712,17907,0,29491
-3296,1408,1888,18637,0,29491
-3536,1440,2096,19367,0,29491
-3744,1440,2304,20097,0,29491
-3936,1408,2544,20828,0,29491
-4112,1328,2784,21558,0,29491
-4240,1216,3040,22288,0,29491
-4352,1072,3296,23018,0,29491
-4432,896,3552,23748,0,29491
-4480,688,3792,24478,0,29491
-4496,448,4048,25208,0,29491
-4480,192,4288,25938,0,29491
-4416,-80,4512,26669,0,29491
-4320,-384,4704,27399,0,29491
-4208,-688,4896,28129,0,29491
-4048,-1024,5072,28859,0,29491
-3856,-1344,5216,29589,0,29491
-3648,-1680,5328,30319,0,29491
-3408,-2016,5424,31049,0,29491
-3136,-2352,5488,31779,0,29491
-2832,-2672,5520,32510,0,29491
-2528,-2992,5520,33240,0,29491
-2192,-3296,5488,33970,0,29491
-1840,-3600,5440,34700,0,29491
-1472,-3872,5344,35430,0,29491
-1088,-4144,5232,36160,0,29491
-704,-4384,5088,36890,0,29491
-320,-4592,4912,37620,0,29491
80,-4784,4704,38351,0,29491
480,-4960,4480,39081,0,29491
880,-5104,4224,39811,0,29491
1280,-5216,3936,40541,0,29491
1664,-5296,3632,41271,0,29491
2048,-5360,3312,42001,0,29491
2416,-5392,2976,42731,0,29491
2768,-5376,2624,43461,0,29491
3104,-5344,2240,44192,0,29491
3424,-5296,1856,44922,0,29491
3728,-5200,1472,45652,0,29491
4016,-5072,1056,46382,0,29491
4272,-4928,656,47112,0,29491
4512,-4736,240,47842,0,29491
4720,-4528,-192,48572,0,29491
4896,-4304,-608,49302,0,29491
5056,-4048,-1008,50033,0,29491
5184,-3760,-1424,50763,0,29491
5280,-3456,-1824,51493,0,29491
5344,-3136,-2208,52223,0,29491
5392,-2800,-2592,52953,0,29491
5392,-2432,-2960,53683,0,29491
5376,-2048,-3312,54413,0,29491
5312,-1664,-3648,55143,0,29491
5232,-1264,-3968,55874,0,29491
5104,-864,-4256,56604,0,29491
4960,-432,-4528,57334,0,29491
4784,-16,-4768,58064,0,29491
4576,400,-4992,58794,0,29491
4352,832,-5184,59524,0,29491
4096,1248,-5344,60254,0,29491
3808,1664,-5472,60984,0,29491
3504,2080,-5584,61715,0,29491
3168,2480,-5648,62445,0,29491
2816,2864,-5696,63175,0,29491
2448,3248,-5696,63905,0,29491
2064,3600,-5680,64635,0,29491
1664,3952,-5616,65365,0,29491
1264,4272,-5536,559,0,29491
832,4576,-5408,1290,0,29491
416,4848,-5264,2020,0,29491
-32,5104,-5072,2750,0,29491
-464,5328,-4864,3480,0,29491
-896,5536,-4624,4210,0,29491
-1328,5696,-4368,4940,0,29491
-1760,5840,-4064,5670,0,29491
-2192,5952,-3744,6400,0,29491
-2608,6016,-3408,7131,0,29491
-3008,6064,-3056,7861,0,29491
-3408,6080,-2672,8591,0,29491
-3776,6048,-2272,9321,0,29491
-4144,6000,-1856,10051,0,29491
-4480,5904,-1424,10781,0,29491
-4800,5776,-992,11511,0,29491
-5088,5632,-544,12241,0,29491
-5344,5440,-96,12972,0,29491
-5584,5232,368,13702,0,29491
-5808,4992,816,14432,0,29491
-5984,4720,1264,15162,0,29491
-6128,4416,1712,15892,0,29491
-6256,4096,2144,16622,0,29491
-6336,3760,2576,17352,0,29491
-6400,3392,2992,18082,0,29491
-6416,3008,3408,18813,0,29491
-6400,2608,3792,19543,0,29491
-6368,2192,4160,20273,0,29491
-6288,1776,4512,21003,0,29491
-6176,1328,4848,21733,0,29491
-6032,896,5152,22463,0,29491
-5872,432,5424,23193,0,29491
-5664,-16,5680,23923,0,29491
-5440,-480,5920,24654,0,29491
-5184,-928,6112,25384,0,3277
-3200,-2208,5408,26114,0,3277
-1584,-3280,4864,26844,0,3277
-320,-4048,4384,27574,0,3277
672,-4592,3904,28304,0,3277
1472,-4944,3456,29034,0,3277
2128,-5152,3024,29764,0,3277
2640,-5264,2624,30495,0,3277
3072,-5280,2208,31225,0,3277
3408,-5232,1824,31955,0,3277
3696,-5136,1440,32685,0,3277
3936,-5008,1072,33415,0,3277
4112,-4832,720,34145,0,3277
4272,-4640,384,34875,0,3277
4384,-4432,48,35605,0,3277
4464,-4208,-256,36336,0,3277
4528,-3968,-560,37066,0,3277
4560,-3712,-848,37796,0,3277
4576,-3456,-1120,38526,0,3277
4576,-3200,-1376,39256,0,3277
4560,-2944,-1616,39986,0,3277
4512,-2672,-1840,40716,0,3277
4464,-2416,-2048,41446,0,3277
4384,-2144,-2240,42177,0,3277
4304,-1888,-2416,42907,0,3277
4208,-1616,-2592,43637,0,3277
4112,-1360,-2736,44367,0,3277
4000,-1120,-2880,45097,0,3277
3872,-864,-3008,45827,0,3277
3728,-624,-3104,46557,0,3277
3584,-384,-3216,47287,0,3277
3440,-144,-3296,48018,0,3277
3296,80,-3360,48748,0,3277
3120,304,-3424,49478,0,3277
2960,512,-3472,50208,0,3277
2784,720,-3504,50938,0,3277
2608,912,-3536,51668,0,3277
2432,1104,-3536,52398,0,3277
2240,1296,-3552,53128,0,3277
2064,1472,-3536,53859,0,3277
1872,1648,-3520,54589,0,3277
1664,1808,-3488,55319,0,3277
1472,1968,-3440,56049,0,3277
1280,2112,-3392,56779,0,3277
1088,2240,-3328,57509,0,3277
880,2368,-3264,58239,0,3277
688,2496,-3184,58969,0,3277
496,2608,-3104,59700,0,3277
288,2704,-2992,60430,0,3277
96,2800,-2896,61160,0,3277
-96,2880,-2784,61890,0,3277
-288,2944,-2656,62620,0,3277
-480,3008,-2528,63350,0,3277
-672,3056,-2400,64080,0,3277
-848,3104,-2256,64811,0,3277
-1040,3136,-2096,5,0,3277
-1200,3152,-1952,735,0,3277
-1376,3168,-1776,1465,0,3277
-1552,3152,-1616,2195,0,3277
-1712,3152,-1440,2925,0,3277
-1856,3120,-1264,3655,0,3277
-2000,3088,-1088,4385,0,3277
-2144,3040,-896,5116,0,3277
-2272,2992,-704,5846,0,3277
-2400,2912,-512,6576,0,3277
-2512,2848,-320,7306,0,3277
-2624,2752,-128,8036,0,3277
-2720,2656,64,8766,0,3277
-2800,2544,256,9496,0,3277
-2880,2432,448,10226,0,3277
-2944,2304,640,10957,0,3277
-2992,2160,832,11687,0,3277
-3024,2016,1008,12417,0,3277
-3056,1856,1200,13147,0,3277
-3072,1712,1376,13877,0,3277
-3088,1536,1552,14607,0,3277
-3072,1360,1712,15337,0,3277
-3056,1184,1872,16067,0,3277
-3024,992,2032,16798,0,3277
-2976,800,2176,17528,0,3277
-2912,608,2320,18258,0,3277
-2848,416,2448,18988,0,3277
-2768,208,2560,19718,0,3277
-2672,0,2672,20448,0,3277
-2576,-192,2768,21178,0,3277
-2448,-400,2848,21908,0,3277
-2320,-592,2912,22639,0,3277
-2192,-784,2976,23369,0,3277
-2048,-992,3040,24099,0,3277
-1888,-1184,3072,24829,0,3277
-1712,-1376,3088,25559,0,3277
-1552,-1552,3088,26289,0,3277
-1360,-1728,3088,27019,0,3277
-1184,-1888,3072,27749,0,3277
-992,-2048,3040,28480,0,3277
-784,-2208,2992,29210,0,3277
-592,-2352,2944,29940,0,3277
-384,-2480,2864,30670,0,3277
-176,-2608,2784,31400,0,3277
48,-2720,2672,32130,0,3277
