# record 0 0 2 5 -2 -12 14
current_a,current_b,current_c,angle,target_d,target_q
0,0,0,10430,0,3277
-704,752,-32,10430,0,3277
-1232,1296,-64,10430,0,3277
-1616,1712,-96,10430,0,3277
-1904,2016,-112,10430,0,3277
-2128,2240,-112,10430,0,3277
-2288,2416,-128,10430,0,3277
-2400,2544,-144,10430,0,3277
-2496,2640,-144,10430,0,3277
-2560,2704,-144,10430,0,3277
-2608,2752,-144,10430,0,3277
-2656,2800,-144,10430,0,3277
-2672,2816,-144,10430,0,3277
-2688,2848,-160,10430,0,3277
-2704,2864,-144,10430,0,3277
-2720,2880,-160,10430,0,3277
-2736,2880,-144,10430,0,3277
-2736,2880,-160,10430,0,3277
-2736,2896,-160,10430,0,3277
-2752,2896,-160,10430,0,3277
-2752,2896,-160,10430,0,3277
-2752,2896,-144,10430,0,3277
-2752,2896,-160,10430,0,3277
-2752,2912,-160,10430,0,3277
-2752,2912,-160,10430,0,3277
-2752,2896,-144,10430,0,3277
-2752,2912,-160,10430,0,3277
-2752,2912,-160,10430,0,3277
-2752,2912,-144,10430,0,3277
-2752,2912,-160,10430,0,3277
-2752,2912,-144,10430,0,3277
-2752,2912,-160,10430,0,3277
-2752,2912,-144,10430,0,3277
-2752,2912,-160,10430,0,3277
-2752,2912,-144,10430,0,3277
-2752,2912,-160,10430,0,3277
-2752,2912,-144,10430,0,3277
-2752,2912,-160,10430,0,3277
-2752,2912,-144,10430,0,3277
-2752,2912,-160,10430,0,3277
-2752,2912,-144,10430,0,3277
-2752,2912,-160,10430,0,3277
-2752,2912,-144,10430,0,3277
-2752,2912,-160,10430,0,3277
-2752,2912,-144,10430,0,3277
-2752,2912,-160,10430,0,3277
-2752,2912,-144,10430,0,3277
-2752,2912,-160,10430,0,3277
-2752,2912,-144,10430,0,3277
-2752,2912,-160,10430,0,3277
-2752,2912,-144,10430,0,3277
-2752,2912,-160,10430,0,3277
-2752,2912,-144,10430,0,3277
-2752,2912,-160,10430,0,3277
-2752,2912,-144,10430,0,3277
-2752,2912,-160,10430,0,3277
-2752,2912,-144,10430,0,3277
-2752,2912,-160,10430,0,3277
-2768,2912,-144,10430,0,3277
-2752,2912,-160,10430,0,3277
-2752,2912,-160,10430,0,3277
-2752,2912,-144,10430,0,3277
-2752,2912,-160,10430,0,3277
-2768,2912,-144,10430,0,3277
-2752,2912,-160,10430,0,3277
-2752,2912,-160,10430,0,3277
-2768,2912,-144,10430,0,3277
-2752,2912,-160,10430,0,3277
-2752,2912,-160,10430,0,3277
-2752,2912,-144,10430,0,3277
-2752,2912,-160,10430,0,3277
-2768,2912,-144,10430,0,3277
-2752,2912,-160,10430,0,3277
-2752,2912,-160,10430,0,3277
-2768,2912,-144,10430,0,3277
-2752,2912,-160,10430,0,3277
-2752,2912,-160,10430,0,3277
-2752,2912,-144,10430,0,3277
-2752,2912,-160,10430,0,3277
-2768,2912,-144,10430,0,3277
-2752,2912,-160,10430,0,3277
-2752,2912,-160,10430,0,3277
-2768,2912,-144,10430,0,3277
-2752,2912,-160,10430,0,3277
-2752,2912,-160,10430,0,3277
-2768,2912,-144,10430,0,3277
-2752,2912,-160,10430,0,3277
-2752,2912,-160,10430,0,3277
-2752,2912,-144,10430,0,3277
-2752,2912,-160,10430,0,3277
-2768,2912,-144,10430,0,3277
-2752,2912,-160,10430,0,3277
-2752,2912,-160,10430,0,3277
-2768,2912,-144,10430,0,3277
-2752,2912,-160,10430,0,3277
-2752,2912,-160,10430,0,3277
-2768,2912,-144,10430,0,3277
-2752,2912,-160,10430,0,3277
-2752,2912,-160,10430,0,3277
-2768,2912,-144,10430,0,3277
-2752,2912,-160,10430,8192,-3277
-928,2512,-1584,10430,8192,-3277
848,2128,-2976,10430,8192,-3277
2464,1808,-4272,10430,8192,-3277
3680,1552,-5232,10430,8192,-3277
4560,1376,-5936,10430,8192,-3277
5232,1248,-6480,10430,8192,-3277
5728,1136,-6864,10430,8192,-3277
6096,1072,-7168,10430,8192,-3277
6368,1008,-7376,10430,8192,-3277
6576,976,-7536,10430,8192,-3277
6720,944,-7664,10430,8192,-3277
6848,912,-7760,10430,8192,-3277
6928,896,-7824,10430,8192,-3277
6992,880,-7872,10430,8192,-3277
7024,880,-7904,10430,8192,-3277
7072,864,-7936,10430,8192,-3277
7088,864,-7952,10430,8192,-3277
7120,864,-7968,10430,8192,-3277
7120,848,-7984,10430,8192,-3277
7136,848,-7984,10430,8192,-3277
7152,848,-8000,10430,8192,-3277
7152,848,-8000,10430,8192,-3277
7152,848,-8016,10430,8192,-3277
7168,848,-8016,10430,8192,-3277
7168,848,-8016,10430,8192,-3277
7168,848,-8016,10430,8192,-3277
7168,848,-8016,10430,8192,-3277
7168,848,-8016,10430,8192,-3277
7168,848,-8016,10430,8192,-3277
7168,848,-8016,10430,8192,-3277
7168,848,-8016,10430,8192,-3277
7168,848,-8016,10430,8192,-3277
7168,848,-8016,10430,8192,-3277
7168,848,-8016,10430,8192,-3277
7184,848,-8016,10430,8192,-3277
7168,848,-8016,10430,8192,-3277
7184,848,-8032,10430,8192,-3277
7168,848,-8016,10430,8192,-3277
7184,848,-8016,10430,8192,-3277
7184,848,-8016,10430,8192,-3277
7184,848,-8016,10430,8192,-3277
7184,848,-8032,10430,8192,-3277
7168,848,-8016,10430,8192,-3277
7184,848,-8016,10430,8192,-3277
7184,848,-8016,10430,8192,-3277
7184,848,-8032,10430,8192,-3277
7168,848,-8016,10430,8192,-3277
7184,848,-8032,10430,8192,-3277
7184,848,-8016,10430,8192,-3277
7184,848,-8016,10430,8192,-3277
7184,848,-8016,10430,8192,-3277
7184,848,-8032,10430,8192,-3277
7168,848,-8016,10430,8192,-3277
7184,848,-8032,10430,8192,-3277
7184,848,-8016,10430,8192,-3277
7184,848,-8016,10430,8192,-3277
7184,848,-8032,10430,8192,-3277
7184,848,-8016,10430,8192,-3277
7184,848,-8016,10430,8192,-3277
7184,848,-8032,10430,8192,-3277
7184,848,-8016,10430,8192,-3277
7184,848,-8016,10430,8192,-3277
7184,848,-8032,10430,8192,-3277
7184,848,-8016,10430,8192,-3277
7184,848,-8032,10430,8192,-3277
7168,848,-8016,10430,8192,-3277
7184,848,-8032,10430,8192,-3277
7184,848,-8016,10430,8192,-3277
7184,848,-8032,10430,8192,-3277
7184,848,-8016,10430,8192,-3277
7184,848,-8032,10430,8192,-3277
7184,848,-8016,10430,8192,-3277
7184,848,-8032,10430,8192,-3277
7184,848,-8016,10430,8192,-3277
7184,848,-8032,10430,8192,-3277
7184,848,-8016,10430,8192,-3277
7184,848,-8016,10430,8192,-3277
7184,848,-8032,10430,8192,-3277
7184,848,-8016,10430,8192,-3277
7184,848,-8032,10430,8192,-3277
7184,848,-8016,10430,8192,-3277
7184,848,-8032,10430,8192,-3277
7184,848,-8016,10430,8192,-3277
7184,848,-8032,10430,8192,-3277
7184,848,-8016,10430,8192,-3277
7184,848,-8032,10430,8192,-3277
7184,848,-8016,10430,8192,-3277
7184,848,-8032,10430,8192,-3277
7184,848,-8032,10430,8192,-3277
7184,848,-8016,10430,8192,-3277
7184,848,-8032,10430,8192,-3277
7184,848,-8016,10430,8192,-3277
7184,848,-8032,10430,8192,-3277
7184,848,-8016,10430,8192,-3277
7184,848,-8032,10430,8192,-3277
7184,848,-8016,10430,8192,-3277
7184,848,-8032,10430,8192,-3277
7184,832,-8016,10430,8192,-3277
7184,848,-8032,10430,8192,-3277
7184,848,-8032,10430,-19661,22938
5136,1344,-6480,10430,-19661,22938
3152,1840,-4992,10430,-19661,22938
1232,2320,-3552,10430,-19661,22938
-624,2800,-2176,10430,-19661,22938
-2416,3248,-832,10430,-19661,22938
-4160,3712,448,10430,-19661,22938
-5840,4144,1696,10430,-19661,22938
-7472,4576,2896,10430,-19661,22938
-9056,5008,4048,10430,-19661,22938
-10576,5424,5152,10430,-19661,22938
-12048,5824,6224,10430,-19661,22938
-13488,6224,7264,10430,-19661,22938
-14864,6624,8240,10430,-19661,22938
-16208,7008,9200,10430,-19661,22938
-17504,7392,10128,10430,-19661,22938
-18768,7760,11008,10430,-19661,22938
-19984,8128,11856,10430,-19661,22938
-21152,8496,12672,10430,-19661,22938
-22304,8848,13456,10430,-19661,22938
-23408,9200,14208,10430,-19661,22938
-24464,9536,14944,10430,-19661,22938
-25504,9856,15648,10430,-19661,22938
-26496,10176,16320,10430,-19661,22938
-27376,10448,16928,10430,-19661,22938
-28048,10672,17376,10430,-19661,22938
-28528,10832,17696,10430,-19661,22938
-28896,10944,17952,10430,-19661,22938
-29168,11040,18128,10430,-19661,22938
-29360,11104,18272,10430,-19661,22938
-29504,11152,18368,10430,-19661,22938
-29616,11184,18432,10430,-19661,22938
-29712,11216,18496,10430,-19661,22938
-29760,11232,18528,10430,-19661,22938
-29808,11264,18560,10430,-19661,22938
-29840,11264,18576,10430,-19661,22938
-29872,11280,18592,10430,-19661,22938
-29888,11280,18608,10430,-19661,22938
-29904,11296,18608,10430,-19661,22938
-29920,11296,18608,10430,-19661,22938
-29920,11296,18608,10430,-19661,22938
-29920,11312,18624,10430,-19661,22938
-29920,11312,18624,10430,-19661,22938
-29936,11312,18624,10430,-19661,22938
-29936,11312,18608,10430,-19661,22938
-29936,11312,18608,10430,-19661,22938
-29936,11328,18608,10430,-19661,22938
-29936,11328,18608,10430,-19661,22938
-29936,11328,18608,10430,-19661,22938
-29936,11328,18608,10430,-19661,22938
-29936,11328,18608,10430,-19661,22938
-29936,11328,18608,10430,-19661,22938
-29936,11328,18608,10430,-19661,22938
-29936,11328,18608,10430,-19661,22938
-29936,11328,18608,10430,-19661,22938
-29936,11328,18608,10430,-19661,22938
-29936,11328,18592,10430,-19661,22938
-29936,11328,18592,10430,-19661,22938
-29936,11328,18592,10430,-19661,22938
-29936,11344,18592,10430,-19661,22938
-29936,11328,18592,10430,-19661,22938
-29936,11344,18592,10430,-19661,22938
-29936,11344,18592,10430,-19661,22938
-29936,11344,18592,10430,-19661,22938
-29936,11344,18592,10430,-19661,22938
-29920,11344,18592,10430,-19661,22938
-29936,11344,18592,10430,-19661,22938
-29920,11344,18592,10430,-19661,22938
-29936,11344,18592,10430,-19661,22938
-29920,11344,18576,10430,-19661,22938
-29936,11344,18592,10430,-19661,22938
-29936,11344,18576,10430,-19661,22938
-29936,11344,18576,10430,-19661,22938
-29936,11344,18576,10430,-19661,22938
-29920,11344,18576,10430,-19661,22938
-29936,11344,18576,10430,-19661,22938
-29936,11344,18576,10430,-19661,22938
-29936,11344,18576,10430,-19661,22938
-29936,11344,18576,10430,-19661,22938
-29936,11360,18576,10430,-19661,22938
-29920,11344,18576,10430,-19661,22938
-29936,11360,18576,10430,-19661,22938
-29920,11360,18576,10430,-19661,22938
-29920,11360,18576,10430,-19661,22938
-29936,11360,18576,10430,-19661,22938
-29920,11360,18576,10430,-19661,22938
-29920,11360,18576,10430,-19661,22938
-29920,11360,18576,10430,-19661,22938
-29920,11360,18576,10430,-19661,22938
-29936,11360,18576,10430,-19661,22938
-29920,11360,18576,10430,-19661,22938
-29920,11360,18576,10430,-19661,22938
-29920,11360,18576,10430,-19661,22938
-29920,11360,18576,10430,-19661,22938
-29936,11360,18576,10430,-19661,22938
-29920,11360,18560,10430,-19661,22938
-29920,11360,18576,10430,-19661,22938
-29936,11360,18560,10430,-19661,22938
-29920,11360,18560,10430,-19661,22938
-29936,11360,18576,10430,-19661,22938
