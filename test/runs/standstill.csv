# record 0 0 2 5 -2 -12 14
current_a,current_b,current_c,angle,target_d,target_q
0,0,0,10430,0,3277
-704,752,-32,10430,0,3277
-1232,1296,-64,10430,0,3277
-1616,1712,-96,10430,0,3277
-1904,2016,-112,10430,0,3277
-2128,2240,-112,10430,0,3277
-2288,2416,-128,10430,0,3277
-2400,2544,-144,10430,0,3277
-2496,2640,-144,10430,0,3277
-2560,2704,-144,10430,0,3277
-2608,2752,-144,10430,0,3277
-2656,2800,-144,10430,0,3277
-2672,2816,-144,10430,0,3277
-2688,2848,-160,10430,0,3277
-2704,2864,-144,10430,0,3277
-2720,2880,-160,10430,0,3277
-2736,2880,-144,10430,0,3277
-2736,2880,-160,10430,0,3277
-2736,2896,-160,10430,0,3277
-2752,2896,-160,10430,0,3277
-2752,2896,-160,10430,0,3277
-2752,2896,-144,10430,0,3277
-2752,2896,-160,10430,0,3277
-2752,2912,-160,10430,0,3277
-2752,2912,-160,10430,0,3277
-2752,2896,-144,10430,0,3277
-2752,2912,-160,10430,0,3277
-2752,2912,-160,10430,0,3277
-2752,2912,-144,10430,0,3277
-2752,2912,-160,10430,0,3277
-2752,2912,-144,10430,0,3277
-2752,2912,-160,10430,0,3277
-2752,2912,-144,10430,0,3277
-2752,2912,-160,10430,0,3277
-2752,2912,-144,10430,0,3277
-2752,2912,-160,10430,0,3277
-2752,2912,-144,10430,0,3277
-2752,2912,-160,10430,0,3277
-2752,2912,-144,10430,0,3277
-2752,2912,-160,10430,0,3277
-2752,2912,-144,10430,0,3277
-2752,2912,-160,10430,0,3277
-2752,2912,-144,10430,0,3277
-2752,2912,-160,10430,0,3277
-2752,2912,-144,10430,0,3277
-2752,2912,-160,10430,0,3277
-2752,2912,-144,10430,0,3277
-2752,2912,-160,10430,0,3277
-2752,2912,-144,10430,0,3277
-2752,2912,-160,10430,0,3277
-2752,2912,-144,10430,0,3277
-2752,2912,-160,10430,0,3277
-2752,2912,-144,10430,0,3277
-2752,2912,-160,10430,0,3277
-2752,2912,-144,10430,0,3277
-2752,2912,-160,10430,0,3277
-2752,2912,-144,10430,0,3277
-2752,2912,-160,10430,0,3277
-2768,2912,-144,10430,0,3277
-2752,2912,-160,10430,0,3277
-2752,2912,-160,10430,0,3277
-2752,2912,-144,10430,0,3277
-2752,2912,-160,10430,0,3277
-2768,2912,-144,10430,0,3277
-2752,2912,-160,10430,0,3277
-2752,2912,-160,10430,0,3277
-2768,2912,-144,10430,0,3277
-2752,2912,-160,10430,0,3277
-2752,2912,-160,10430,0,3277
-2752,2912,-144,10430,0,3277
-2752,2912,-160,10430,0,3277
-2768,2912,-144,10430,0,3277
-2752,2912,-160,10430,0,3277
-2752,2912,-160,10430,0,3277
-2768,2912,-144,10430,0,3277
-2752,2912,-160,10430,0,3277
-2752,2912,-160,10430,0,3277
-2752,2912,-144,10430,0,3277
-2752,2912,-160,10430,0,3277
-2768,2912,-144,10430,0,3277
-2752,2912,-160,10430,0,3277
-2752,2912,-160,10430,0,3277
-2768,2912,-144,10430,0,3277
-2752,2912,-160,10430,0,3277
-2752,2912,-160,10430,0,3277
-2768,2912,-144,10430,0,3277
-2752,2912,-160,10430,0,3277
-2752,2912,-160,10430,0,3277
-2752,2912,-144,10430,0,3277
-2752,2912,-160,10430,0,3277
-2768,2912,-144,10430,0,3277
-2752,2912,-160,10430,0,3277
-2752,2912,-160,10430,0,3277
-2768,2912,-144,10430,0,3277
-2752,2912,-160,10430,0,3277
-2752,2912,-160,10430,0,3277
-2768,2912,-144,10430,0,3277
-2752,2912,-160,10430,0,3277
-2752,2912,-160,10430,0,3277
-2768,2912,-144,10430,0,3277
-2752,2912,-160,10430,8192,-3277
-928,2512,-1584,10430,8192,-3277
848,2128,-2976,10430,8192,-3277
2384,1856,-4240,10430,8192,-3277
3520,1648,-5168,10430,8192,-3277
4368,1488,-5872,10430,8192,-3277
5008,1376,-6384,10430,8192,-3277
5488,1280,-6768,10430,8192,-3277
5840,1216,-7056,10430,8192,-3277
6112,1152,-7280,10430,8192,-3277
6320,1120,-7440,10430,8192,-3277
6464,1088,-7552,10430,8192,-3277
6576,1072,-7648,10430,8192,-3277
6672,1040,-7712,10430,8192,-3277
6736,1024,-7760,10430,8192,-3277
6784,1024,-7808,10430,8192,-3277
6832,1008,-7840,10430,8192,-3277
6864,992,-7856,10430,8192,-3277
6880,992,-7872,10430,8192,-3277
6912,976,-7888,10430,8192,-3277
6928,976,-7904,10430,8192,-3277
6944,976,-7920,10430,8192,-3277
6960,976,-7920,10430,8192,-3277
6960,960,-7920,10430,8192,-3277
6976,960,-7936,10430,8192,-3277
6976,960,-7936,10430,8192,-3277
6992,944,-7936,10430,8192,-3277
6992,944,-7952,10430,8192,-3277
7008,944,-7952,10430,8192,-3277
7008,944,-7952,10430,8192,-3277
7024,928,-7952,10430,8192,-3277
7024,928,-7952,10430,8192,-3277
7024,928,-7952,10430,8192,-3277
7040,928,-7968,10430,8192,-3277
7040,928,-7968,10430,8192,-3277
7040,928,-7968,10430,8192,-3277
7040,928,-7968,10430,8192,-3277
7056,912,-7968,10430,8192,-3277
7056,912,-7968,10430,8192,-3277
7056,912,-7968,10430,8192,-3277
7072,912,-7984,10430,8192,-3277
7072,912,-7984,10430,8192,-3277
7072,912,-7984,10430,8192,-3277
7072,896,-7984,10430,8192,-3277
7072,896,-7984,10430,8192,-3277
7088,896,-7984,10430,8192,-3277
7088,896,-7984,10430,8192,-3277
7088,896,-7984,10430,8192,-3277
7088,896,-7984,10430,8192,-3277
7088,896,-7984,10430,8192,-3277
7104,896,-7984,10430,8192,-3277
7104,896,-7984,10430,8192,-3277
7104,896,-8000,10430,8192,-3277
7104,880,-8000,10430,8192,-3277
7104,880,-8000,10430,8192,-3277
7104,880,-8000,10430,8192,-3277
7104,880,-8000,10430,8192,-3277
7120,880,-8000,10430,8192,-3277
7120,880,-8000,10430,8192,-3277
7120,880,-8000,10430,8192,-3277
7120,880,-8000,10430,8192,-3277
7120,880,-8000,10430,8192,-3277
7120,880,-8000,10430,8192,-3277
7136,880,-8000,10430,8192,-3277
7136,880,-8000,10430,8192,-3277
7136,880,-8000,10430,8192,-3277
7136,880,-8000,10430,8192,-3277
7136,864,-8000,10430,8192,-3277
7136,864,-8000,10430,8192,-3277
7136,880,-8016,10430,8192,-3277
7136,864,-8016,10430,8192,-3277
7136,864,-8016,10430,8192,-3277
7136,864,-8016,10430,8192,-3277
7136,864,-8016,10430,8192,-3277
7152,864,-8016,10430,8192,-3277
7152,864,-8016,10430,8192,-3277
7136,864,-8016,10430,8192,-3277
7152,864,-8016,10430,8192,-3277
7152,864,-8016,10430,8192,-3277
7152,864,-8016,10430,8192,-3277
7152,864,-8016,10430,8192,-3277
7152,864,-8016,10430,8192,-3277
7152,864,-8016,10430,8192,-3277
7152,864,-8016,10430,8192,-3277
7152,848,-8016,10430,8192,-3277
7152,864,-8016,10430,8192,-3277
7152,848,-8016,10430,8192,-3277
7152,864,-8016,10430,8192,-3277
7152,848,-8016,10430,8192,-3277
7168,848,-8016,10430,8192,-3277
7152,864,-8016,10430,8192,-3277
7168,848,-8016,10430,8192,-3277
7168,864,-8016,10430,8192,-3277
7168,848,-8016,10430,8192,-3277
7168,864,-8016,10430,8192,-3277
7168,864,-8016,10430,8192,-3277
7168,848,-8016,10430,8192,-3277
7168,864,-8016,10430,8192,-3277
7168,848,-8016,10430,8192,-3277
7168,864,-8016,10430,8192,-3277
7168,848,-8016,10430,-19661,22938
5120,1360,-6480,10430,-19661,22938
3136,1856,-4992,10430,-19661,22938
1216,2336,-3552,10430,-19661,22938
-640,2816,-2176,10430,-19661,22938
-2432,3280,-832,10430,-19661,22938
-4176,3728,448,10430,-19661,22938
-5856,4176,1680,10430,-19661,22938
-7488,4608,2880,10430,-19661,22938
-9072,5040,4032,10430,-19661,22938
-10592,5472,5136,10430,-19661,22938
-12080,5888,6192,10430,-19661,22938
-13504,6304,7216,10430,-19661,22938
-14896,6704,8192,10430,-19661,22938
-16240,7104,9136,10430,-19661,22938
-17536,7504,10048,10430,-19661,22938
-18800,7888,10912,10430,-19661,22938
-20016,8272,11744,10430,-19661,22938
-21200,8624,12560,10430,-19661,22938
-22320,8944,13392,10430,-19661,22938
-23392,9216,14192,10430,-19661,22938
-24224,9440,14800,10430,-19661,22938
-24864,9600,15264,10430,-19661,22938
-25376,9744,15632,10430,-19661,22938
-25776,9856,15920,10430,-19661,22938
-26096,9952,16144,10430,-19661,22938
-26368,10032,16336,10430,-19661,22938
-26576,10096,16480,10430,-19661,22938
-26768,10160,16608,10430,-19661,22938
-26928,10208,16720,10430,-19661,22938
-27056,10256,16800,10430,-19661,22938
-27184,10304,16896,10430,-19661,22938
-27296,10336,16960,10430,-19661,22938
-27408,10384,17024,10430,-19661,22938
-27504,10416,17088,10430,-19661,22938
-27584,10448,17136,10430,-19661,22938
-27664,10480,17184,10430,-19661,22938
-27744,10512,17232,10430,-19661,22938
-27824,10528,17280,10430,-19661,22938
-27888,10560,17328,10430,-19661,22938
-27952,10592,17360,10430,-19661,22938
-28016,10608,17408,10430,-19661,22938
-28080,10640,17440,10430,-19661,22938
-28144,10672,17488,10430,-19661,22938
-28208,10688,17520,10430,-19661,22938
-28256,10704,17552,10430,-19661,22938
-28320,10736,17584,10430,-19661,22938
-28368,10752,17616,10430,-19661,22938
-28416,10768,17648,10430,-19661,22938
-28464,10784,17680,10430,-19661,22938
-28512,10816,17696,10430,-19661,22938
-28560,10832,17728,10430,-19661,22938
-28592,10848,17760,10430,-19661,22938
-28640,10864,17776,10430,-19661,22938
-28688,10880,17808,10430,-19661,22938
-28720,10896,17840,10430,-19661,22938
-28768,10912,17856,10430,-19661,22938
-28800,10928,17872,10430,-19661,22938
-28832,10928,17904,10430,-19661,22938
-28864,10944,17920,10430,-19661,22938
-28912,10960,17936,10430,-19661,22938
-28944,10976,17968,10430,-19661,22938
-28976,10992,17984,10430,-19661,22938
-28992,11008,18000,10430,-19661,22938
-29024,11008,18016,10430,-19661,22938
-29056,11024,18032,10430,-19661,22938
-29088,11040,18048,10430,-19661,22938
-29120,11056,18064,10430,-19661,22938
-29136,11056,18080,10430,-19661,22938
-29168,11072,18096,10430,-19661,22938
-29184,11072,18112,10430,-19661,22938
-29216,11088,18128,10430,-19661,22938
-29232,11088,18144,10430,-19661,22938
-29264,11104,18160,10430,-19661,22938
-29280,11120,18160,10430,-19661,22938
-29296,11120,18176,10430,-19661,22938
-29328,11136,18192,10430,-19661,22938
-29344,11136,18208,10430,-19661,22938
-29360,11136,18208,10430,-19661,22938
-29376,11152,18224,10430,-19661,22938
-29392,11152,18240,10430,-19661,22938
-29408,11168,18240,10430,-19661,22938
-29424,11168,18256,10430,-19661,22938
-29440,11184,18272,10430,-19661,22938
-29456,11184,18272,10430,-19661,22938
-29472,11200,18288,10430,-19661,22938
-29488,11200,18288,10430,-19661,22938
-29504,11200,18304,10430,-19661,22938
-29520,11200,18320,10430,-19661,22938
-29536,11216,18320,10430,-19661,22938
-29536,11216,18320,10430,-19661,22938
-29552,11216,18336,10430,-19661,22938
-29568,11232,18336,10430,-19661,22938
-29584,11232,18352,10430,-19661,22938
-29584,11232,18352,10430,-19661,22938
-29600,11248,18368,10430,-19661,22938
-29616,11248,18368,10430,-19661,22938
-29616,11248,18368,10430,-19661,22938
-29632,11248,18384,10430,-19661,22938
-29648,11264,18384,10430,-19661,22938
