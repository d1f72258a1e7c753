# record 2200 -8 2 -8 12 -12 -4
current_a,current_b,current_c,angle,target_d,target_q
0,0,0,10430,-13107,3277
720,-2480,1760,11578,-13107,3277
1456,-4624,3168,12725,-13107,3277
2192,-6416,4240,13872,-13107,3277
2912,-7904,4992,15020,-13107,3277
3632,-9088,5472,16167,-13107,3277
4336,-10048,5712,17314,-13107,3277
5024,-10784,5760,18462,-13107,3277
5744,-11344,5600,19609,-13107,3277
6528,-11680,5168,20756,-13107,3277
7328,-11840,4512,21904,-13107,3277
8112,-11808,3696,23051,-13107,3277
8896,-11648,2752,24198,-13107,3277
9616,-11328,1712,25346,-13107,3277
10256,-10880,608,26493,-13107,3277
10832,-10304,-528,27641,-13107,3277
11312,-9616,-1696,28788,-13107,3277
11696,-8832,-2864,29935,-13107,3277
11952,-7936,-4016,31083,-13107,3277
12112,-6976,-5136,32230,-13107,3277
12144,-5920,-6224,33377,-13107,3277
12048,-4800,-7248,34525,-13107,3277
11840,-3648,-8192,35672,-13107,3277
11488,-2432,-9056,36819,-13107,3277
11040,-1200,-9840,37967,-13107,3277
10464,48,-10512,39114,-13107,3277
9776,1312,-11088,40261,-13107,3277
8976,2560,-11536,41409,-13107,3277
8096,3776,-11872,42556,-13107,3277
7120,4960,-12064,43703,-13107,3277
6048,6096,-12144,44851,-13107,3277
4928,7152,-12080,45998,-13107,3277
3728,8160,-11888,47145,-13107,3277
2496,9072,-11568,48293,-13107,3277
1248,9872,-11120,49440,-13107,3277
-48,10592,-10544,50587,-13107,3277
-1328,11184,-9840,51735,-13107,3277
-2608,11648,-9040,52882,-13107,3277
-3856,11984,-8128,54029,-13107,3277
-5072,12208,-7136,55177,-13107,3277
-6224,12272,-6048,56324,-13107,3277
-7328,12208,-4880,57471,-13107,3277
-8352,12000,-3664,58619,-13107,3277
-9264,11664,-2400,59766,-13107,3277
-10096,11200,-1104,60913,-13107,3277
-10816,10592,224,62061,-13107,3277
-11408,9872,1536,63208,-13107,3277
-11872,9024,2848,64355,-13107,3277
-12192,8080,4112,65503,-13107,3277
-12384,7040,5360,1114,-13107,3277
-12448,5904,6528,2261,-13107,3277
-12352,4704,7648,3409,-13107,3277
-12112,3440,8672,4556,-13107,3277
-11744,2144,9600,5703,-13107,3277
-11216,816,10416,6851,-13107,3277
-10576,-544,11120,7998,-13107,3277
-9808,-1888,11696,9146,-13107,3277
-8912,-3216,12128,10293,-13107,3277
-7920,-4512,12432,11440,-13107,3277
-6832,-5760,12592,12588,-13107,3277
-5664,-6944,12608,13735,-13107,3277
-4416,-8048,12464,14882,-13107,3277
-3104,-9072,12192,16030,-13107,3277
-1760,-9984,11760,17177,-13107,3277
-400,-10784,11184,18324,-13107,3277
976,-11472,10496,19472,-13107,3277
2352,-12016,9664,20619,-13107,3277
3696,-12416,8720,21766,-13107,3277
5008,-12672,7664,22914,-13107,3277
6256,-12768,6528,24061,-13107,3277
7440,-12736,5296,25208,-13107,3277
8528,-12544,4016,26356,-13107,3277
9536,-12192,2672,27503,-13107,3277
10416,-11712,1296,28650,-13107,3277
11184,-11072,-112,29798,-13107,3277
11824,-10320,-1504,30945,-13107,3277
12320,-9424,-2896,32092,-13107,3277
12672,-8432,-4240,33240,-13107,3277
12880,-7328,-5552,34387,-13107,3277
12912,-6128,-6800,35534,-13107,3277
12816,-4848,-7968,36682,-13107,3277
12560,-3520,-9040,37829,-13107,3277
12144,-2144,-10000,38976,-13107,3277
11600,-736,-10864,40124,-13107,3277
10896,688,-11584,41271,-13107,3277
10064,2096,-12160,42418,-13107,3277
9120,3488,-12608,43566,-13107,3277
8064,4848,-12896,44713,-13107,3277
6896,6144,-13040,45860,-13107,3277
5648,7360,-13008,47008,-13107,3277
4336,8512,-12848,48155,-13107,3277
2960,9552,-12512,49302,-13107,3277
1552,10480,-12032,50450,-13107,3277
128,11280,-11408,51597,-13107,3277
-1312,11952,-10640,52744,-13107,3277
-2736,12480,-9744,53892,-13107,3277
-4112,12864,-8736,55039,-13107,3277
-5472,13088,-7616,56187,-13107,3277
-6736,13152,-6400,57334,-13107,3277
-7952,13056,-5120,58481,-13107,3277
-9056,12816,-3760,59629,-13107,19661
-9184,12304,-3120,60776,-13107,19661
-9328,11808,-2480,61923,-13107,19661
-9488,11296,-1808,63071,-13107,19661
-9680,10784,-1104,64218,-13107,19661
-9872,10224,-352,65365,-13107,19661
-10064,9632,432,977,-13107,19661
-10224,8976,1248,2124,-13107,19661
-10352,8256,2096,3271,-13107,19661
-10416,7472,2960,4419,-13107,19661
-10416,6608,3792,5566,-13107,19661
-10320,5696,4624,6713,-13107,19661
-10128,4736,5408,7861,-13107,19661
-9856,3712,6128,9008,-13107,19661
-9472,2672,6800,10155,-13107,19661
-8976,1616,7376,11303,-13107,19661
-8400,544,7856,12450,-13107,19661
-7728,-528,8256,13597,-13107,19661
-6976,-1568,8544,14745,-13107,19661
-6144,-2560,8720,15892,-13107,19661
-5264,-3520,8768,17039,-13107,19661
-4320,-4400,8720,18187,-13107,19661
-3328,-5216,8544,19334,-13107,19661
-2320,-5952,8272,20481,-13107,19661
-1280,-6592,7888,21629,-13107,19661
-256,-7136,7392,22776,-13107,19661
768,-7568,6816,23923,-13107,19661
1760,-7904,6144,25071,-13107,19661
2720,-8128,5408,26218,-13107,19661
3632,-8224,4608,27365,-13107,19661
4480,-8224,3744,28513,-13107,19661
5264,-8112,2848,29660,-13107,19661
5968,-7888,1920,30807,-13107,19661
6608,-7568,960,31955,-13107,19661
7136,-7136,0,33102,-13107,19661
7568,-6624,-960,34249,-13107,19661
7920,-6016,-1888,35397,-13107,19661
8144,-5344,-2800,36544,-13107,19661
8288,-4608,-3680,37692,-13107,19661
8304,-3808,-4512,38839,-13107,19661
8224,-2960,-5264,39986,-13107,19661
8048,-2064,-5968,41134,-13107,19661
7760,-1168,-6608,42281,-13107,19661
7376,-240,-7152,43428,-13107,19661
6912,688,-7600,44576,-13107,19661
6352,1616,-7968,45723,-13107,19661
5712,2512,-8224,46870,-13107,19661
5008,3392,-8400,48018,-13107,19661
4240,4224,-8464,49165,-13107,19661
3424,5008,-8432,50312,-13107,19661
2560,5728,-8288,51460,-13107,19661
1664,6384,-8048,52607,-13107,19661
752,6960,-7712,53754,-13107,19661
-176,7456,-7280,54902,-13107,19661
-1104,7856,-6768,56049,-13107,19661
-2016,8176,-6160,57196,-13107,19661
-2896,8384,-5488,58344,-13107,19661
-3760,8512,-4752,59491,-13107,19661
-4560,8528,-3952,60638,-13107,19661
-5328,8432,-3104,61786,-13107,19661
-6016,8240,-2224,62933,-13107,19661
-6640,7952,-1312,64080,-13107,19661
-7184,7584,-384,65228,-13107,19661
-7648,7104,544,839,-13107,19661
-8016,6544,1472,1986,-13107,19661
-8288,5904,2384,3134,-13107,19661
-8464,5200,3264,4281,-13107,19661
-8528,4432,4112,5428,-13107,19661
-8496,3600,4896,6576,-13107,19661
-8368,2736,5632,7723,-13107,19661
-8128,1824,6304,8870,-13107,19661
-7792,912,6896,10018,-13107,19661
-7376,-32,7392,11165,-13107,19661
-6848,-960,7808,12312,-13107,19661
-6256,-1888,8144,13460,-13107,19661
-5584,-2784,8368,14607,-13107,19661
-4848,-3648,8496,15755,-13107,19661
-4048,-4480,8512,16902,-13107,19661
-3200,-5248,8432,18049,-13107,19661
-2304,-5952,8256,19197,-13107,19661
-1392,-6576,7968,20344,-13107,19661
-464,-7136,7600,21491,-13107,19661
480,-7600,7120,22639,-13107,19661
1408,-7968,6560,23786,-13107,19661
2320,-8256,5936,24933,-13107,19661
3200,-8432,5232,26081,-13107,19661
4048,-8512,4448,27228,-13107,19661
4848,-8480,3632,28375,-13107,19661
5584,-8352,2768,29523,-13107,19661
6256,-8128,1856,30670,-13107,19661
6864,-7792,944,31817,-13107,19661
7376,-7376,0,32965,-13107,19661
7792,-6864,-928,34112,-13107,19661
8128,-6272,-1856,35259,-13107,19661
8352,-5600,-2752,36407,-13107,19661
8480,-4864,-3616,37554,-13107,19661
8512,-4064,-4448,38701,-13107,19661
8432,-3216,-5216,39849,-13107,19661
8256,-2336,-5920,40996,-13107,19661
7984,-1424,-6560,42143,-13107,19661
7600,-480,-7120,43291,-19661,-6554
5536,3024,-8560,44438,-19661,-6554
3440,6272,-9696,45585,-19661,-6554
1296,9248,-10544,46733,-19661,-6554
-848,11936,-11104,47880,-19661,-6554
-2976,14368,-11392,49027,-19661,-6554
-5088,16528,-11440,50175,-19661,-6554
-7216,18256,-11040,51322,-19661,-6554
-9328,19440,-10112,52469,-19661,-6554
-11376,20128,-8768,53617,-19661,-6554
-13328,20400,-7072,54764,-19661,-6554
-15152,20272,-5120,55911,-19661,-6554
-16784,19776,-2992,57059,-19661,-6554
-18240,18960,-720,58206,-19661,-6554
-19456,17840,1616,59353,-19661,-6554
-20432,16432,3984,60501,-19661,-6554
-21136,14800,6336,61648,-19661,-6554
-21568,12944,8624,62796,-19661,-6554
-21728,10912,10832,63943,-19661,-6554
-21600,8704,12896,65090,-19661,-6554
-21200,6400,14800,702,-19661,-6554
-20512,4000,16512,1849,-19661,-6554
-19552,1536,18016,2996,-19661,-6554
-18336,-960,19280,4144,-19661,-6554
-16880,-3424,20304,5291,-19661,-6554
-15216,-5840,21056,6438,-19661,-6554
-13344,-8192,21536,7586,-19661,-6554
-11296,-10432,21744,8733,-19661,-6554
-9120,-12544,21664,9880,-19661,-6554
-6816,-14480,21296,11028,-19661,-6554
-4416,-16224,20640,12175,-19661,-6554
-1984,-17760,19744,13322,-19661,-6554
496,-19072,18576,14470,-19661,-6554
2960,-20128,17184,15617,-19661,-6554
5376,-20928,15552,16764,-19661,-6554
7712,-21456,13744,17912,-19661,-6554
9968,-21712,11744,19059,-19661,-6554
12080,-21680,9600,20206,-19661,-6554
14048,-21376,7344,21354,-19661,-6554
15824,-20800,4976,22501,-19661,-6554
17392,-19968,2560,23648,-19661,-6554
18736,-18864,128,24796,-19661,-6554
19856,-17536,-2320,25943,-19661,-6554
20704,-15968,-4736,27090,-19661,-6554
21296,-14208,-7088,28238,-19661,-6554
21616,-12288,-9344,29385,-19661,-6554
21664,-10192,-11472,30532,-19661,-6554
21440,-7984,-13456,31680,-19661,-6554
20944,-5664,-15264,32827,-19661,-6554
20176,-3296,-16896,33974,-19661,-6554
19168,-864,-18288,35122,-19661,-6554
17904,1552,-19472,36269,-19661,-6554
16432,3952,-20400,37416,-19661,-6554
14752,6304,-21056,38564,-19661,-6554
12880,8576,-21472,39711,-19661,-6554
10864,10736,-21600,40858,-19661,-6554
8704,12752,-21456,42006,-19661,-6554
6448,14608,-21056,43153,-19661,-6554
4112,16288,-20384,44301,-19661,-6554
1728,17744,-19472,45448,-19661,-6554
-688,18992,-18304,46595,-19661,-6554
-3072,20000,-16912,47743,-19661,-6554
-5424,20752,-15328,48890,-19661,-6554
-7712,21248,-13536,50037,-19661,-6554
-9888,21488,-11584,51185,-19661,-6554
-11952,21440,-9504,52332,-19661,-6554
-13856,21136,-7296,53479,-19661,-6554
-15584,20576,-4992,54627,-19661,-6554
-17120,19760,-2656,55774,-19661,-6554
-18432,18704,-272,56921,-19661,-6554
-19536,17424,2112,58069,-19661,-6554
-20384,15904,4464,59216,-19661,-6554
-20976,14208,6768,60363,-19661,-6554
-21312,12352,8960,61511,-19661,-6554
-21392,10320,11056,62658,-19661,-6554
-21200,8176,13008,63805,-19661,-6554
-20752,5936,14800,64953,-19661,-6554
-20048,3632,16416,564,-19661,-6554
-19088,1280,17824,1711,-19661,-6554
-17904,-1088,18992,2859,-19661,-6554
-16496,-3440,19952,4006,-19661,-6554
-14896,-5744,20656,5153,-19661,-6554
-13120,-7984,21088,6301,-19661,-6554
-11184,-10112,21280,7448,-19661,-6554
-9104,-12112,21216,8595,-19661,-6554
-6912,-13968,20880,9743,-19661,-6554
-4640,-15648,20288,10890,-19661,-6554
-2320,-17136,19456,12037,-19661,-6554
16,-18400,18384,13185,-19661,-6554
2368,-19456,17088,14332,-19661,-6554
4688,-20256,15584,15479,-19661,-6554
6928,-20832,13888,16627,-19661,-6554
9104,-21136,12032,17774,-19661,-6554
11152,-21184,10032,18921,-19661,-6554
13056,-20960,7904,20069,-19661,-6554
14816,-20496,5680,21216,-19661,-6554
16384,-19792,3408,22363,-19661,-6554
17760,-18832,1072,23511,-19661,-6554
18912,-17648,-1264,24658,-19661,-6554
19824,-16256,-3568,25806,-19661,-6554
