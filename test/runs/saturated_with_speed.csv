# record --with-speed 1400 0 2 0 18 0 2
current_a,current_b,current_c,angle,target_d,target_q
0,0,0,10430,0,3277
1296,-1312,16,11161,0,3277
928,-976,48,11891,0,3277
608,-608,16,12621,0,3277
272,-288,16,13351,0,3277
-80,16,64,14081,0,3277
-416,272,144,14811,0,3277
-752,464,288,15541,0,3277
-1088,624,480,16271,0,3277
-1408,720,688,17002,0,3277
-1712,768,944,17732,0,3277
-1984,752,1232,18462,0,3277
-2224,688,1536,19192,0,3277
-2432,576,1856,19922,0,3277
-2608,416,2192,20652,0,3277
-2720,208,2512,21382,0,3277
-2736,-16,2752,22112,0,3277
-2688,-272,2960,22843,0,3277
-2576,-528,3104,23573,0,3277
-2432,-784,3216,24303,0,3277
-2272,-1024,3296,25033,0,3277
-2080,-1264,3344,25763,0,3277
-1888,-1488,3360,26493,0,3277
-1680,-1696,3376,27223,0,3277
-1456,-1904,3360,27953,0,3277
-1248,-2080,3328,28684,0,3277
-1024,-2256,3280,29414,0,3277
-800,-2432,3232,30144,0,3277
-560,-2592,3152,30874,0,3277
-336,-2720,3056,31604,0,3277
-96,-2848,2944,32334,0,3277
144,-2960,2832,33064,0,3277
368,-3072,2704,33794,0,3277
592,-3152,2560,34525,0,3277
816,-3216,2384,35255,0,3277
1056,-3264,2224,35985,0,3277
1264,-3312,2048,36715,0,3277
1472,-3328,1856,37445,0,3277
1680,-3328,1648,38175,0,3277
1872,-3328,1440,38905,0,3277
2064,-3296,1232,39635,0,3277
2240,-3248,1024,40366,0,3277
2400,-3200,800,41096,0,3277
2560,-3120,560,41826,0,3277
2688,-3024,336,42556,0,3277
2816,-2928,112,43286,0,3277
2944,-2816,-128,44016,0,3277
3040,-2672,-352,44746,0,3277
3120,-2528,-592,45476,0,3277
3200,-2384,-816,46207,0,3277
3248,-2208,-1040,46937,0,3277
3280,-2032,-1248,47667,0,3277
3296,-1840,-1456,48397,0,3277
3312,-1648,-1664,49127,0,3277
3296,-1440,-1856,49857,0,3277
3280,-1232,-2048,50587,0,3277
3232,-1008,-2224,51317,0,3277
3184,-784,-2384,52048,0,3277
3104,-560,-2544,52778,0,3277
3024,-336,-2688,53508,0,3277
2912,-112,-2800,54238,0,3277
2800,128,-2912,54968,0,3277
2672,352,-3024,55698,0,3277
2528,592,-3104,56428,0,3277
2368,816,-3184,57158,0,3277
2192,1040,-3232,57889,0,3277
2016,1248,-3264,58619,0,3277
1840,1456,-3296,59349,0,3277
1632,1664,-3296,60079,0,3277
1440,1856,-3280,60809,0,3277
1216,2032,-3264,61539,0,3277
1008,2208,-3216,62269,0,3277
784,2384,-3168,62999,0,3277
560,2528,-3088,63730,0,3277
336,2672,-3008,64460,0,3277
96,2800,-2896,65190,0,3277
-128,2912,-2784,384,0,3277
-352,3008,-2656,1114,0,3277
-592,3104,-2512,1844,0,3277
-816,3168,-2352,2574,0,3277
-1040,3232,-2192,3304,0,3277
-1248,3264,-2016,4035,0,3277
-1456,3280,-1824,4765,0,3277
-1664,3296,-1632,5495,0,3277
-1856,3280,-1424,6225,0,3277
-2032,3248,-1216,6955,0,3277
-2208,3216,-1008,7685,0,3277
-2384,3152,-784,8415,0,3277
-2528,3088,-560,9146,0,3277
-2672,2992,-320,9876,0,3277
-2800,2896,-96,10606,0,3277
-2912,2784,144,11336,0,3277
-3008,2640,368,12066,0,3277
-3088,2496,592,12796,0,3277
-3168,2352,816,13526,0,3277
-3216,2192,1040,14256,0,3277
-3264,2000,1248,14987,0,3277
-3280,1824,1456,15717,0,3277
-3280,1616,1664,16447,0,3277
-3280,1424,1856,17177,0,3277
-3248,1200,2048,17907,0,29491
-3200,992,2224,18637,0,29491
-3440,992,2432,19367,0,29491
-3648,976,2656,20097,0,29491
-3824,928,2896,20828,0,29491
-3984,832,3152,21558,0,29491
-4112,704,3408,22288,0,29491
-4192,544,3664,23018,0,29491
-4256,352,3920,23748,0,29491
-4288,128,4160,24478,0,29491
-4272,-128,4400,25208,0,29491
-4224,-400,4640,25938,0,29491
-4144,-704,4848,26669,0,29491
-4032,-1008,5040,27399,0,29491
-3872,-1328,5216,28129,0,29491
-3696,-1664,5360,28859,0,29491
-3488,-2000,5488,29589,0,29491
-3232,-2336,5568,30319,0,29491
-2976,-2672,5648,31049,0,29491
-2672,-3008,5680,31779,0,29491
-2352,-3328,5680,32510,0,29491
-2016,-3648,5648,33240,0,29491
-1648,-3936,5600,33970,0,29491
-1280,-4224,5504,34700,0,29491
-896,-4496,5392,35430,0,29491
-496,-4736,5232,36160,0,29491
-96,-4960,5056,36890,0,29491
320,-5152,4832,37620,0,29491
720,-5328,4608,38351,0,29491
1136,-5472,4336,39081,0,29491
1536,-5584,4048,39811,0,29491
1936,-5664,3728,40541,0,29491
2336,-5728,3392,41271,0,29491
2704,-5744,3040,42001,0,29491
3072,-5744,2656,42731,0,29491
3424,-5696,2272,43461,0,29491
3760,-5632,1872,44192,0,29491
4064,-5520,1456,44922,0,29491
4352,-5392,1040,45652,0,29491
4624,-5232,608,46382,0,29491
4864,-5040,176,47112,0,29491
5088,-4816,-272,47842,0,29491
5280,-4576,-704,48572,0,29491
5440,-4304,-1136,49302,0,29491
5568,-4000,-1552,50033,0,29491
5664,-3680,-1984,50763,0,29491
5728,-3344,-2384,51493,0,29491
5760,-2976,-2784,52223,0,29491
5760,-2592,-3168,52953,0,29491
5744,-2192,-3536,53683,0,29491
5680,-1792,-3888,54413,0,29491
5584,-1360,-4208,55143,0,29491
5456,-944,-4512,55874,0,29491
5296,-496,-4800,56604,0,29491
5104,-48,-5056,57334,0,29491
4896,384,-5280,58064,0,29491
4656,832,-5488,58794,0,29491
4384,1280,-5664,59524,0,29491
4080,1712,-5792,60254,0,29491
3760,2144,-5904,60984,0,29491
3408,2576,-5984,61715,0,29491
3040,2976,-6032,62445,0,29491
2656,3376,-6032,63175,0,29491
2256,3760,-6016,63905,0,29491
1840,4128,-5952,64635,0,29491
1408,4464,-5872,65365,0,29491
960,4784,-5744,559,0,29491
512,5072,-5584,1290,0,29491
48,5344,-5392,2020,0,29491
-400,5584,-5184,2750,0,29491
-864,5792,-4928,3480,0,29491
-1328,5968,-4656,4210,0,29491
-1776,6128,-4352,4940,0,29491
-2224,6240,-4016,5670,0,29491
-2656,6320,-3664,6400,0,29491
-3088,6384,-3296,7131,0,29491
-3504,6400,-2896,7861,0,29491
-3888,6368,-2480,8591,0,29491
-4272,6320,-2048,9321,0,29491
-4624,6240,-1600,10051,0,29491
-4960,6112,-1152,10781,0,29491
-5280,5952,-688,11511,0,29491
-5552,5776,-208,12241,0,29491
-5808,5552,256,12972,0,29491
-6048,5296,736,13702,0,29491
-6240,5024,1216,14432,0,29491
-6400,4704,1696,15162,0,29491
-6528,4368,2160,15892,0,29491
-6624,4016,2608,16622,0,29491
-6688,3632,3056,17352,0,29491
-6720,3232,3488,18082,0,29491
-6704,2800,3904,18813,0,29491
-6672,2352,4304,19543,0,29491
-6592,1904,4688,20273,0,29491
-6464,1440,5040,21003,0,29491
-6320,960,5376,21733,0,29491
-6144,464,5680,22463,0,29491
-5920,-32,5952,23193,0,29491
-5680,-512,6192,23923,0,29491
-5408,-992,6400,24654,0,29491
-5120,-1472,6592,25384,0,3277
-4784,-1952,6736,26114,0,3277
-2832,-3104,5936,26844,0,3277
-896,-4112,4992,27574,0,3277
704,-4896,4192,28304,0,3277
1840,-5328,3472,29034,0,3277
2608,-5456,2848,29764,0,3277
3120,-5392,2288,30495,0,3277
3456,-5232,1792,31225,0,3277
3664,-5024,1360,31955,0,3277
3824,-4800,992,32685,0,3277
3920,-4576,656,33415,0,3277
4000,-4368,368,34145,0,3277
4048,-4144,96,34875,0,3277
4096,-3936,-160,35605,0,3277
4128,-3744,-400,36336,0,3277
4160,-3536,-624,37066,0,3277
4176,-3328,-848,37796,0,3277
4176,-3120,-1056,38526,0,3277
4176,-2912,-1264,39256,0,3277
4160,-2704,-1456,39986,0,3277
4144,-2496,-1648,40716,0,3277
4112,-2288,-1824,41446,0,3277
4080,-2080,-2000,42177,0,3277
4016,-1856,-2160,42907,0,3277
3968,-1648,-2320,43637,0,3277
3888,-1440,-2464,44367,0,3277
3824,-1216,-2592,45097,0,3277
3728,-1008,-2720,45827,0,3277
3648,-800,-2848,46557,0,3277
3536,-576,-2960,47287,0,3277
3424,-368,-3056,48018,0,3277
3312,-160,-3152,48748,0,3277
3184,48,-3232,49478,0,3277
3056,256,-3312,50208,0,3277
2912,448,-3376,50938,0,3277
2768,656,-3424,51668,0,3277
2624,848,-3472,52398,0,3277
2464,1040,-3504,53128,0,3277
2288,1232,-3520,53859,0,3277
2112,1424,-3536,54589,0,3277
1936,1600,-3536,55319,0,3277
1744,1776,-3520,56049,0,3277
1568,1936,-3504,56779,0,3277
1376,2096,-3472,57509,0,3277
1168,2256,-3424,58239,0,3277
976,2400,-3376,58969,0,3277
768,2544,-3312,59700,0,3277
560,2656,-3232,60430,0,3277
352,2784,-3136,61160,0,3277
144,2880,-3040,61890,0,3277
-64,2992,-2928,62620,0,3277
-272,3072,-2816,63350,0,3277
-464,3152,-2672,64080,0,3277
-672,3216,-2544,64811,0,3277
-880,3264,-2400,5,0,3277
-1072,3312,-2240,735,0,3277
-1264,3344,-2064,1465,0,3277
-1456,3360,-1904,2195,0,3277
-1648,3360,-1712,2925,0,3277
-1824,3344,-1536,3655,0,3277
-2000,3328,-1344,4385,0,3277
-2160,3296,-1136,5116,0,3277
-2304,3248,-928,5846,0,3277
-2464,3184,-736,6576,0,3277
-2592,3120,-528,7306,0,3277
-2720,3024,-304,8036,0,3277
-2832,2928,-96,8766,0,3277
-2944,2816,128,9496,0,3277
-3024,2688,336,10226,0,3277
-3104,2560,544,10957,0,3277
-3184,2416,752,11687,0,3277
-3232,2272,960,12417,0,3277
-3264,2096,1168,13147,0,3277
-3296,1936,1376,13877,0,3277
-3312,1744,1568,14607,0,3277
-3312,1552,1744,15337,0,3277
-3296,1360,1920,16067,0,3277
-3264,1168,2096,16798,0,3277
-3216,960,2256,17528,0,3277
-3152,736,2416,18258,0,3277
-3088,528,2560,18988,0,3277
-2992,304,2688,19718,0,3277
-2896,96,2816,20448,0,3277
-2784,-128,2912,21178,0,3277
-2672,-352,3008,21908,0,3277
-2528,-560,3104,22639,0,3277
-2384,-784,3168,23369,0,3277
-2224,-992,3216,24099,0,3277
-2048,-1200,3248,24829,0,3277
-1872,-1408,3280,25559,0,3277
-1696,-1600,3296,26289,0,3277
-1488,-1792,3280,27019,0,3277
-1296,-1968,3264,27749,0,3277
-1088,-2144,3232,28480,0,3277
-880,-2304,3184,29210,0,3277
-656,-2464,3120,29940,0,3277
-432,-2608,3040,30670,0,3277
-208,-2736,2944,31400,0,3277
0,-2848,2848,32130,0,3277
