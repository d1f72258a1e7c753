# record 1400 0 2 0 18 0 2
current_a,current_b,current_c,angle,target_d,target_q
0,0,0,10430,0,3277
592,-576,-16,11161,0,3277
1008,-928,-80,11891,0,3277
1280,-1120,-160,12621,0,3277
1472,-1216,-256,13351,0,3277
1568,-1216,-352,14081,0,3277
1600,-1152,-448,14811,0,3277
1600,-1072,-528,15541,0,3277
1552,-944,-592,16271,0,3277
1472,-816,-656,17002,0,3277
1376,-688,-688,17732,0,3277
1264,-544,-720,18462,0,3277
1136,-416,-720,19192,0,3277
992,-288,-704,19922,0,3277
864,-176,-672,20652,0,3277
720,-80,-640,21382,0,3277
576,-16,-576,22112,0,3277
448,64,-512,22843,0,3277
320,112,-416,23573,0,3277
192,144,-336,24303,0,3277
80,144,-240,25033,0,3277
-16,144,-128,25763,0,3277
-112,144,-32,26493,0,3277
-192,96,80,27223,0,3277
-240,64,192,27953,0,3277
-304,0,304,28684,0,3277
-336,-64,400,29414,0,3277
-352,-144,496,30144,0,3277
-352,-240,592,30874,0,3277
-352,-336,688,31604,0,3277
-320,-432,752,32334,0,3277
-288,-544,832,33064,0,3277
-240,-640,880,33794,0,3277
-176,-752,928,34525,0,3277
-96,-864,960,35255,0,3277
-16,-976,992,35985,0,3277
80,-1072,992,36715,0,3277
176,-1168,992,37445,0,3277
304,-1264,976,38175,0,3277
416,-1360,944,38905,0,3277
544,-1440,896,39635,0,3277
672,-1504,832,40366,0,3277
800,-1568,768,41096,0,3277
928,-1616,672,41826,0,3277
1072,-1648,576,42556,0,3277
1200,-1680,480,43286,0,3277
1328,-1680,368,44016,0,3277
1440,-1680,240,44746,0,3277
1568,-1664,96,45476,0,3277
1680,-1632,-32,46207,0,3277
1776,-1600,-192,46937,0,3277
1888,-1536,-336,47667,0,3277
1968,-1472,-496,48397,0,3277
2048,-1392,-656,49127,0,3277
2096,-1280,-816,49857,0,3277
2160,-1184,-976,50587,0,3277
2192,-1056,-1136,51317,0,3277
2224,-928,-1296,52048,0,3277
2240,-800,-1440,52778,0,3277
2240,-640,-1600,53508,0,3277
2224,-480,-1728,54238,0,3277
2192,-320,-1872,54968,0,3277
2144,-144,-2000,55698,0,3277
2080,32,-2112,56428,0,3277
2016,208,-2224,57158,0,3277
1920,400,-2320,57889,0,3277
1824,576,-2400,58619,0,3277
1712,768,-2480,59349,0,3277
1584,944,-2528,60079,0,3277
1456,1120,-2576,60809,0,3277
1296,1312,-2608,61539,0,3277
1136,1472,-2624,62269,0,3277
976,1648,-2624,62999,0,3277
800,1808,-2608,63730,0,3277
624,1968,-2576,64460,0,3277
432,2112,-2544,65190,0,3277
240,2240,-2480,384,0,3277
32,2368,-2400,1114,0,3277
-160,2480,-2304,1844,0,3277
-368,2576,-2208,2574,0,3277
-576,2672,-2096,3304,0,3277
-768,2736,-1968,4035,0,3277
-976,2800,-1824,4765,0,3277
-1168,2832,-1664,5495,0,3277
-1360,2864,-1504,6225,0,3277
-1552,2880,-1328,6955,0,3277
-1728,2880,-1152,7685,0,3277
-1904,2864,-960,8415,0,3277
-2064,2832,-768,9146,0,3277
-2208,2784,-560,9876,0,3277
-2352,2720,-352,10606,0,3277
-2496,2624,-144,11336,0,3277
-2608,2544,64,12066,0,3277
-2720,2432,288,12796,0,3277
-2800,2304,496,13526,0,3277
-2880,2176,704,14256,0,3277
-2944,2016,928,14987,0,3277
-2992,1872,1136,15717,0,3277
-3024,1696,1328,16447,0,3277
-3040,1520,1536,17177,0,3277
-3040,1328,1712,17907,0,29491
-3296,1408,1888,18637,0,29491
-3536,1440,2096,19367,0,29491
-3744,1440,2304,20097,0,29491
-3936,1408,2544,20828,0,29491
-4112,1328,2784,21558,0,29491
-4240,1216,3024,22288,0,29491
-4352,1072,3280,23018,0,29491
-4432,896,3536,23748,0,29491
-4480,688,3792,24478,0,29491
-4496,448,4048,25208,0,29491
-4480,192,4272,25938,0,29491
-4416,-80,4496,26669,0,29491
-4336,-368,4704,27399,0,29491
-4208,-688,4896,28129,0,29491
-4064,-1008,5072,28859,0,29491
-3872,-1328,5216,29589,0,29491
-3664,-1664,5328,30319,0,29491
-3424,-2000,5424,31049,0,29491
-3152,-2336,5488,31779,0,29491
-2864,-2656,5520,32510,0,29491
-2544,-2976,5520,33240,0,29491
-2208,-3280,5504,33970,0,29491
-1856,-3584,5440,34700,0,29491
-1488,-3856,5360,35430,0,29491
-1120,-4128,5248,36160,0,29491
-736,-4368,5088,36890,0,29491
-336,-4576,4928,37620,0,29491
64,-4784,4720,38351,0,29491
448,-4944,4496,39081,0,29491
848,-5088,4240,39811,0,29491
1248,-5200,3952,40541,0,29491
1632,-5296,3664,41271,0,29491
2016,-5344,3344,42001,0,29491
2384,-5376,2992,42731,0,29491
2736,-5376,2640,43461,0,29491
3072,-5344,2272,44192,0,29491
3392,-5280,1888,44922,0,29491
3696,-5200,1488,45652,0,29491
3984,-5072,1088,46382,0,29491
4240,-4928,672,47112,0,29491
4480,-4752,256,47842,0,29491
4688,-4544,-160,48572,0,29491
4880,-4304,-576,49302,0,29491
5040,-4048,-976,50033,0,29491
5168,-3776,-1392,50763,0,29491
5264,-3472,-1792,51493,0,29491
5328,-3152,-2176,52223,0,29491
5376,-2816,-2560,52953,0,29491
5376,-2448,-2928,53683,0,29491
5360,-2080,-3280,54413,0,29491
5296,-1680,-3616,55143,0,29491
5216,-1296,-3936,55874,0,29491
5104,-880,-4224,56604,0,29491
4960,-464,-4496,57334,0,29491
4784,-48,-4736,58064,0,29491
4576,384,-4960,58794,0,29491
4352,800,-5152,59524,0,29491
4096,1216,-5312,60254,0,29491
3808,1632,-5456,60984,0,29491
3504,2048,-5552,61715,0,29491
3184,2448,-5632,62445,0,29491
2832,2832,-5664,63175,0,29491
2464,3216,-5680,63905,0,29491
2080,3568,-5664,64635,0,29491
1696,3920,-5600,65365,0,29491
1280,4240,-5520,559,0,29491
864,4544,-5408,1290,0,29491
432,4816,-5248,2020,0,29491
0,5072,-5072,2750,0,29491
-432,5296,-4864,3480,0,29491
-880,5504,-4624,4210,0,29491
-1312,5680,-4368,4940,0,29491
-1744,5808,-4080,5670,0,29491
-2160,5920,-3760,6400,0,29491
-2576,6000,-3424,7131,0,29491
-2992,6048,-3056,7861,0,29491
-3376,6048,-2688,8591,0,29491
-3744,6032,-2288,9321,0,29491
-4112,5984,-1872,10051,0,29491
-4448,5888,-1440,10781,0,29491
-4768,5776,-1008,11511,0,29491
-5056,5616,-560,12241,0,29491
-5312,5440,-128,12972,0,29491
-5552,5248,320,13702,0,29491
-5776,5008,768,14432,0,29491
-5952,4736,1216,15162,0,29491
-6112,4464,1648,15892,0,29491
-6224,4144,2080,16622,0,29491
-6320,3808,2512,17352,0,29491
-6368,3456,2928,18082,0,29491
-6400,3072,3328,18813,0,29491
-6400,2688,3712,19543,0,29491
-6352,2288,4080,20273,0,29491
-6288,1856,4432,21003,0,29491
-6192,1440,4752,21733,0,29491
-6064,992,5056,22463,0,29491
-5888,560,5344,23193,0,29491
-5696,96,5600,23923,0,29491
-5488,-352,5824,24654,0,29491
-5232,-800,6032,25384,0,3277
-3440,-2064,5504,26114,0,3277
-1968,-3152,5104,26844,0,3277
-736,-4032,4784,27574,0,3277
240,-4672,4432,28304,0,3277
1040,-5120,4064,29034,0,3277
1712,-5408,3696,29764,0,3277
2256,-5568,3312,30495,0,3277
2720,-5648,2928,31225,0,3277
3120,-5648,2528,31955,0,3277
3456,-5600,2144,32685,0,3277
3744,-5488,1760,33415,0,3277
3984,-5360,1376,34145,0,3277
4176,-5184,1008,34875,0,3277
4352,-4992,640,35605,0,3277
4480,-4768,288,36336,0,3277
4592,-4544,-48,37066,0,3277
4672,-4288,-384,37796,0,3277
4736,-4048,-688,38526,0,3277
4768,-3776,-992,39256,0,3277
4768,-3504,-1280,39986,0,3277
4768,-3216,-1552,40716,0,3277
4736,-2944,-1792,41446,0,3277
4704,-2656,-2032,42177,0,3277
4640,-2368,-2256,42907,0,3277
4560,-2096,-2464,43637,0,3277
4464,-1808,-2656,44367,0,3277
4368,-1536,-2832,45097,0,3277
4256,-1248,-3008,45827,0,3277
4128,-976,-3136,46557,0,3277
3984,-704,-3280,47287,0,3277
3824,-448,-3376,48018,0,3277
3680,-192,-3488,48748,0,3277
3504,64,-3568,49478,0,3277
3328,304,-3632,50208,0,3277
3152,544,-3696,50938,0,3277
2960,784,-3728,51668,0,3277
2768,992,-3760,52398,0,3277
2560,1216,-3776,53128,0,3277
2352,1424,-3776,53859,0,3277
2160,1616,-3760,54589,0,3277
1936,1808,-3744,55319,0,3277
1728,1968,-3696,56049,0,3277
1504,2144,-3648,56779,0,3277
1296,2304,-3600,57509,0,3277
1072,2448,-3520,58239,0,3277
848,2592,-3440,58969,0,3277
640,2720,-3344,59700,0,3277
416,2832,-3248,60430,0,3277
208,2928,-3136,61160,0,3277
-16,3024,-3008,61890,0,3277
-224,3104,-2880,62620,0,3277
-432,3168,-2736,63350,0,3277
-640,3232,-2592,64080,0,3277
-848,3280,-2432,64811,0,3277
-1040,3312,-2272,5,0,3277
-1232,3328,-2096,735,0,3277
-1408,3328,-1920,1465,0,3277
-1600,3328,-1744,2195,0,3277
-1760,3328,-1552,2925,0,3277
-1936,3296,-1360,3655,0,3277
-2080,3248,-1168,4385,0,3277
-2240,3200,-976,5116,0,3277
-2368,3136,-768,5846,0,3277
-2512,3072,-560,6576,0,3277
-2624,2976,-352,7306,0,3277
-2736,2880,-160,8036,0,3277
-2832,2784,48,8766,0,3277
-2912,2656,256,9496,0,3277
-2992,2528,464,10226,0,3277
-3056,2400,656,10957,0,3277
-3104,2256,864,11687,0,3277
-3152,2096,1056,12417,0,3277
-3184,1936,1248,13147,0,3277
-3184,1760,1424,13877,0,3277
-3200,1584,1600,14607,0,3277
-3184,1392,1776,15337,0,3277
-3152,1216,1952,16067,0,3277
-3120,1008,2096,16798,0,3277
-3072,816,2256,17528,0,3277
-3008,608,2384,18258,0,3277
-2928,416,2512,18988,0,3277
-2848,208,2640,19718,0,3277
-2736,0,2752,20448,0,3277
-2624,-208,2848,21178,0,3277
-2512,-416,2928,21908,0,3277
-2368,-624,3008,22639,0,3277
-2224,-832,3056,23369,0,3277
-2080,-1024,3104,24099,0,3277
-1920,-1232,3136,24829,0,3277
-1744,-1408,3152,25559,0,3277
-1568,-1600,3168,26289,0,3277
-1376,-1776,3152,27019,0,3277
-1184,-1952,3136,27749,0,3277
-992,-2112,3088,28480,0,3277
-784,-2256,3040,29210,0,3277
-576,-2400,2976,29940,0,3277
-368,-2544,2912,30670,0,3277
-160,-2656,2816,31400,0,3277
64,-2768,2704,32130,0,3277
