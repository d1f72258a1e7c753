# record --with-speed 2200 -8 2 -8 12 -12 -4
current_a,current_b,current_c,angle,target_d,target_q
0,0,0,10430,-13107,3277
2064,-2032,-32,11578,-13107,3277
2464,-3648,1184,12725,-13107,3277
2944,-5040,2096,13872,-13107,3277
3488,-6240,2752,15020,-13107,3277
4064,-7264,3184,16167,-13107,3277
4688,-8112,3440,17314,-13107,3277
5312,-8816,3504,18462,-13107,3277
5936,-9392,3456,19609,-13107,3277
6560,-9840,3264,20756,-13107,3277
7184,-10176,2992,21904,-13107,3277
7792,-10416,2624,23051,-13107,3277
8400,-10576,2176,24198,-13107,3277
9008,-10672,1664,25346,-13107,3277
9616,-10704,1088,26493,-13107,3277
10240,-10672,416,27641,-13107,3277
10896,-10560,-320,28788,-13107,3277
11552,-10384,-1168,29935,-13107,3277
12208,-10048,-2160,31083,-13107,3277
12800,-9472,-3328,32230,-13107,3277
13264,-8640,-4624,33377,-13107,3277
13568,-7600,-5968,34525,-13107,3277
13696,-6400,-7296,35672,-13107,3277
13616,-5056,-8560,36819,-13107,3277
13360,-3632,-9728,37967,-13107,3277
12912,-2128,-10768,39114,-13107,3277
12288,-608,-11680,40261,-13107,3277
11504,928,-12432,41409,-13107,3277
10576,2448,-13024,42556,-13107,3277
9520,3920,-13456,43703,-13107,3277
8368,5360,-13712,44851,-13107,3277
7104,6720,-13808,45998,-13107,3277
5744,8000,-13744,47145,-13107,3277
4336,9168,-13504,48293,-13107,3277
2880,10240,-13120,49440,-13107,3277
1376,11184,-12560,50587,-13107,3277
-128,11984,-11856,51735,-13107,3277
-1648,12656,-11008,52882,-13107,3277
-3120,13168,-10032,54029,-13107,3277
-4576,13504,-8944,55177,-13107,3277
-5952,13696,-7744,56324,-13107,3277
-7280,13712,-6448,57471,-13107,3277
-8512,13584,-5072,58619,-13107,3277
-9632,13264,-3648,59766,-13107,3277
-10640,12800,-2176,60913,-13107,3277
-11520,12192,-672,62061,-13107,3277
-12256,11424,832,63208,-13107,3277
-12848,10528,2320,64355,-13107,3277
-13280,9488,3776,65503,-13107,3277
-13552,8352,5200,1114,-13107,3277
-13664,7120,6544,2261,-13107,3277
-13616,5792,7824,3409,-13107,3277
-13392,4400,9008,4556,-13107,3277
-13024,2944,10080,5703,-13107,3277
-12496,1472,11024,6851,-13107,3277
-11808,-32,11824,7998,-13107,3277
-10976,-1520,12496,9146,-13107,3277
-10016,-2992,13024,10293,-13107,3277
-8944,-4432,13392,11440,-13107,3277
-7760,-5824,13584,12588,-13107,3277
-6480,-7136,13616,13735,-13107,3277
-5136,-8368,13504,14882,-13107,3277
-3712,-9488,13216,16030,-13107,3277
-2256,-10512,12752,17177,-13107,3277
-768,-11392,12160,18324,-13107,3277
736,-12128,11408,19472,-13107,3277
2224,-12736,10512,20619,-13107,3277
3680,-13184,9504,21766,-13107,3277
5088,-13472,8384,22914,-13107,3277
6432,-13584,7152,24061,-13107,3277
7712,-13552,5840,25208,-13107,3277
8896,-13344,4464,26356,-13107,3277
9968,-12976,3024,27503,-13107,3277
10912,-12464,1552,28650,-13107,3277
11744,-11792,64,29798,-13107,3277
12416,-10976,-1440,30945,-13107,3277
12944,-10032,-2912,32092,-13107,3277
13312,-8976,-4336,33240,-13107,3277
13520,-7792,-5728,34387,-13107,3277
13568,-6528,-7040,35534,-13107,3277
13456,-5184,-8272,36682,-13107,3277
13184,-3776,-9408,37829,-13107,3277
12736,-2320,-10416,38976,-13107,3277
12144,-848,-11296,40124,-13107,3277
11408,656,-12064,41271,-13107,3277
10528,2128,-12672,42418,-13107,3277
9536,3584,-13120,43566,-13107,3277
8416,5008,-13408,44713,-13107,3277
7200,6352,-13552,45860,-13107,3277
5888,7632,-13520,47008,-13107,3277
4512,8816,-13328,48155,-13107,3277
3088,9888,-12976,49302,-13107,3277
1616,10848,-12464,50450,-13107,3277
128,11664,-11792,51597,-13107,3277
-1360,12352,-10992,52744,-13107,3277
-2832,12896,-10064,53892,-13107,3277
-4272,13264,-9008,55039,-13107,3277
-5648,13488,-7840,56187,-13107,3277
-6960,13536,-6576,57334,-13107,3277
-8192,13440,-5232,58481,-13107,3277
-9328,13168,-3824,59629,-13107,19661
-10352,12736,-2384,60776,-13107,19661
-10480,12240,-1760,61923,-13107,19661
-10560,11680,-1120,63071,-13107,19661
-10672,11136,-464,64218,-13107,19661
-10800,10560,240,65365,-13107,19661
-10960,9952,1008,977,-13107,19661
-11104,9296,1808,2124,-13107,19661
-11216,8560,2656,3271,-13107,19661
-11280,7760,3520,4419,-13107,19661
-11264,6880,4400,5566,-13107,19661
-11168,5936,5232,6713,-13107,19661
-10976,4944,6032,7861,-13107,19661
-10672,3888,6784,9008,-13107,19661
-10272,2816,7456,10155,-13107,19661
-9776,1712,8064,11303,-13107,19661
-9168,608,8560,12450,-13107,19661
-8464,-496,8960,13597,-13107,19661
-7680,-1568,9248,14745,-13107,19661
-6816,-2608,9424,15892,-13107,19661
-5888,-3584,9472,17039,-13107,19661
-4896,-4512,9408,18187,-13107,19661
-3872,-5360,9232,19334,-13107,19661
-2816,-6112,8928,20481,-13107,19661
-1760,-6784,8528,21629,-13107,19661
-688,-7344,8032,22776,-13107,19661
368,-7792,7424,23923,-13107,19661
1408,-8144,6736,25071,-13107,19661
2400,-8368,5968,26218,-13107,19661
3344,-8480,5136,27365,-13107,19661
4224,-8480,4256,28513,-13107,19661
5040,-8368,3328,29660,-13107,19661
5776,-8144,2368,30807,-13107,19661
6432,-7808,1376,31955,-13107,19661
6976,-7376,400,33102,-13107,19661
7440,-6864,-576,34249,-13107,19661
7792,-6240,-1552,35397,-13107,19661
8048,-5568,-2480,36544,-13107,19661
8176,-4816,-3376,37692,-13107,19661
8208,-4000,-4208,38839,-13107,19661
8144,-3152,-4992,39986,-13107,19661
7952,-2256,-5712,41134,-13107,19661
7680,-1328,-6336,42281,-13107,19661
7296,-400,-6896,43428,-13107,19661
6832,528,-7360,44576,-13107,19661
6272,1440,-7728,45723,-13107,19661
5648,2352,-7984,46870,-13107,19661
4944,3216,-8160,48018,-13107,19661
4176,4048,-8224,49165,-13107,19661
3360,4816,-8192,50312,-13107,19661
2512,5536,-8048,51460,-13107,19661
1632,6176,-7808,52607,-13107,19661
736,6752,-7488,53754,-13107,19661
-176,7232,-7056,54902,-13107,19661
-1088,7632,-6544,56049,-13107,19661
-1984,7936,-5952,57196,-13107,19661
-2864,8160,-5296,58344,-13107,19661
-3696,8256,-4560,59491,-13107,19661
-4496,8272,-3776,60638,-13107,19661
-5232,8176,-2960,61786,-13107,19661
-5904,7984,-2080,62933,-13107,19661
-6512,7696,-1200,64080,-13107,19661
-7024,7328,-288,65228,-13107,19661
-7472,6848,608,839,-13107,19661
-7824,6304,1520,1986,-13107,19661
-8080,5680,2400,3134,-13107,19661
-8240,4976,3248,4281,-13107,19661
-8288,4224,4064,5428,-13107,19661
-8256,3424,4832,6576,-13107,19661
-8112,2576,5536,7723,-13107,19661
-7872,1696,6192,8870,-13107,19661
-7536,784,6752,10018,-13107,19661
-7120,-112,7232,11165,-13107,19661
-6608,-1024,7632,12312,-13107,19661
-6016,-1920,7936,13460,-13107,19661
-5360,-2784,8160,14607,-13107,19661
-4640,-3632,8256,15755,-13107,19661
-3856,-4416,8272,16902,-13107,19661
-3024,-5168,8192,18049,-13107,19661
-2160,-5840,8000,19197,-13107,19661
-1264,-6448,7712,20344,-13107,19661
-368,-6976,7344,21491,-13107,19661
544,-7424,6880,22639,-13107,19661
1440,-7776,6336,23786,-13107,19661
2336,-8032,5712,24933,-13107,19661
3184,-8192,5008,26081,-13107,19661
4000,-8256,4256,27228,-13107,19661
4768,-8224,3456,28375,-13107,19661
5488,-8096,2608,29523,-13107,19661
6128,-7856,1728,30670,-13107,19661
6704,-7536,832,31817,-13107,19661
7184,-7120,-80,32965,-13107,19661
7584,-6608,-976,34112,-13107,19661
7904,-6016,-1872,35259,-13107,19661
8112,-5360,-2752,36407,-13107,19661
8224,-4640,-3584,37554,-13107,19661
8240,-3872,-4384,38701,-13107,19661
8160,-3040,-5120,39849,-13107,19661
7984,-2176,-5792,40996,-13107,19661
7696,-1296,-6416,42143,-13107,19661
7328,-384,-6944,43291,-19661,-6554
6864,512,-7392,44438,-19661,-6554
4704,3856,-8560,45585,-19661,-6554
2304,7040,-9328,46733,-19661,-6554
-192,9984,-9792,47880,-19661,-6554
-2720,12656,-9936,49027,-19661,-6554
-5280,15072,-9792,50175,-19661,-6554
-7872,17184,-9328,51322,-19661,-6554
-10352,18544,-8192,52469,-19661,-6554
-12656,19136,-6480,53617,-19661,-6554
-14720,19072,-4352,54764,-19661,-6554
-16496,18512,-2016,55911,-19661,-6554
-17952,17552,400,57059,-19661,-6554
-19072,16272,2800,58206,-19661,-6554
-19888,14736,5136,59353,-19661,-6554
-20400,13008,7392,60501,-19661,-6554
-20640,11136,9504,61648,-19661,-6554
-20608,9120,11488,62796,-19661,-6554
-20320,7008,13312,63943,-19661,-6554
-19776,4816,14960,65090,-19661,-6554
-19008,2592,16432,702,-19661,-6554
-18016,336,17696,1849,-19661,-6554
-16816,-1936,18752,2996,-19661,-6554
-15408,-4176,19568,4144,-19661,-6554
-13808,-6352,20160,5291,-19661,-6554
-12048,-8464,20512,6438,-19661,-6554
-10144,-10480,20624,7586,-19661,-6554
-8128,-12368,20480,8733,-19661,-6554
-6000,-14096,20096,9880,-19661,-6554
-3808,-15664,19456,11028,-19661,-6554
-1552,-17040,18592,12175,-19661,-6554
704,-18224,17504,13322,-19661,-6554
2960,-19184,16208,14470,-19661,-6554
5184,-19904,14720,15617,-19661,-6554
7344,-20384,13040,16764,-19661,-6554
9424,-20624,11200,17912,-19661,-6554
11376,-20624,9232,19059,-19661,-6554
13200,-20352,7152,20206,-19661,-6554
14864,-19856,4992,21354,-19661,-6554
16352,-19120,2768,22501,-19661,-6554
17632,-18144,496,23648,-19661,-6554
18720,-16944,-1760,24796,-19661,-6554
19568,-15552,-4016,25943,-19661,-6554
20176,-13968,-6208,27090,-19661,-6554
20544,-12208,-8336,28238,-19661,-6554
20672,-10304,-10368,29385,-19661,-6554
20544,-8288,-12256,30532,-19661,-6554
20176,-6160,-14016,31680,-19661,-6554
19552,-3952,-15600,32827,-19661,-6554
18704,-1712,-16992,33974,-19661,-6554
17616,560,-18176,35122,-19661,-6554
16320,2832,-19152,36269,-19661,-6554
14832,5056,-19888,37416,-19661,-6554
13168,7216,-20400,38564,-19661,-6554
11344,9312,-20656,39711,-19661,-6554
9376,11280,-20656,40858,-19661,-6554
7296,13104,-20416,42006,-19661,-6554
5136,14784,-19920,43153,-19661,-6554
2912,16288,-19200,44301,-19661,-6554
640,17584,-18240,45448,-19661,-6554
-1632,18688,-17056,46595,-19661,-6554
-3888,19552,-15664,47743,-19661,-6554
-6096,20176,-14080,48890,-19661,-6554
-8224,20560,-12336,50037,-19661,-6554
-10272,20688,-10432,51185,-19661,-6554
-12176,20576,-8400,52332,-19661,-6554
-13936,20224,-6288,53479,-19661,-6554
-15536,19616,-4080,54627,-19661,-6554
-16944,18768,-1840,55774,-19661,-6554
-18144,17696,432,56921,-19661,-6554
-19120,16416,2704,58069,-19661,-6554
-19888,14944,4944,59216,-19661,-6554
-20400,13280,7120,60363,-19661,-6554
-20672,11456,9216,61511,-19661,-6554
-20688,9488,11184,62658,-19661,-6554
-20448,7408,13040,63805,-19661,-6554
-19968,5248,14720,64953,-19661,-6554
-19248,3024,16224,564,-19661,-6554
-18304,752,17536,1711,-19661,-6554
-17120,-1520,18640,2859,-19661,-6554
-15744,-3776,19520,4006,-19661,-6554
-14176,-6000,20160,5153,-19661,-6554
-12432,-8128,20560,6301,-19661,-6554
-10544,-10176,20704,7448,-19661,-6554
-8512,-12096,20608,8595,-19661,-6554
-6400,-13872,20256,9743,-19661,-6554
-4192,-15472,19664,10890,-19661,-6554
-1936,-16880,18832,12037,-19661,-6554
336,-18096,17776,13185,-19661,-6554
2608,-19088,16496,14332,-19661,-6554
4848,-19856,15024,15479,-19661,-6554
7024,-20384,13360,16627,-19661,-6554
9120,-20672,11552,17774,-19661,-6554
11104,-20704,9600,18921,-19661,-6554
12960,-20480,7520,20069,-19661,-6554
14656,-20000,5344,21216,-19661,-6554
16176,-19296,3120,22363,-19661,-6554
17488,-18352,864,23511,-19661,-6554
18608,-17184,-1424,24658,-19661,-6554
19488,-15808,-3680,25806,-19661,-6554
