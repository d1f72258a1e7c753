# record 2200 -8 2 -8 12 -12 -4
current_a,current_b,current_c,angle,target_d,target_q
0,0,0,10430,-13107,3277
720,-2480,1760,11578,-13107,3277
1456,-4624,3168,12725,-13107,3277
2208,-6448,4240,13872,-13107,3277
2944,-7952,5008,15020,-13107,3277
3680,-9200,5504,16167,-13107,3277
4416,-10176,5776,17314,-13107,3277
5120,-10960,5824,18462,-13107,3277
5808,-11536,5728,19609,-13107,3277
6464,-11952,5472,20756,-13107,3277
7152,-12192,5040,21904,-13107,3277
7904,-12256,4352,23051,-13107,3277
8672,-12176,3504,24198,-13107,3277
9424,-11936,2512,25346,-13107,3277
10128,-11552,1424,26493,-13107,3277
10768,-11040,272,27641,-13107,3277
11328,-10400,-928,28788,-13107,3277
11792,-9632,-2160,29935,-13107,3277
12144,-8768,-3376,31083,-13107,3277
12368,-7792,-4576,32230,-13107,3277
12480,-6752,-5744,33377,-13107,3277
12464,-5616,-6848,34525,-13107,3277
12320,-4432,-7888,35672,-13107,3277
12032,-3184,-8848,36819,-13107,3277
11616,-1888,-9728,37967,-13107,3277
11072,-592,-10496,39114,-13107,3277
10416,720,-11136,40261,-13107,3277
9632,2048,-11680,41409,-13107,3277
8752,3328,-12080,42556,-13107,3277
7760,4592,-12352,43703,-13107,3277
6672,5792,-12480,44851,-13107,3277
5520,6944,-12480,45998,-13107,3277
4304,8016,-12320,47145,-13107,3277
3040,9008,-12032,48293,-13107,3277
1728,9888,-11616,49440,-13107,3277
384,10656,-11056,50587,-13107,3277
-944,11312,-10368,51735,-13107,3277
-2288,11840,-9552,52882,-13107,3277
-3600,12240,-8640,54029,-13107,3277
-4864,12496,-7616,55177,-13107,3277
-6096,12608,-6512,56324,-13107,3277
-7248,12560,-5328,57471,-13107,3277
-8320,12384,-4064,58619,-13107,3277
-9296,12064,-2768,59766,-13107,3277
-10176,11600,-1424,60913,-13107,3277
-10944,11008,-64,62061,-13107,3277
-11584,10272,1296,63208,-13107,3277
-12080,9424,2656,64355,-13107,3277
-12448,8464,3984,65503,-13107,3277
-12656,7408,5264,1114,-13107,3277
-12736,6256,6496,2261,-13107,3277
-12656,5024,7648,3409,-13107,3277
-12432,3728,8704,4556,-13107,3277
-12064,2384,9680,5703,-13107,3277
-11552,1024,10544,6851,-13107,3277
-10896,-368,11264,7998,-13107,3277
-10128,-1760,11872,9146,-13107,3277
-9216,-3120,12336,10293,-13107,3277
-8208,-4464,12672,11440,-13107,3277
-7088,-5744,12832,12588,-13107,3277
-5888,-6960,12864,13735,-13107,3277
-4624,-8112,12720,14882,-13107,3277
-3296,-9152,12448,16030,-13107,3277
-1920,-10096,12016,17177,-13107,3277
-512,-10928,11440,18324,-13107,3277
896,-11616,10736,19472,-13107,3277
2288,-12176,9888,20619,-13107,3277
3664,-12608,8928,21766,-13107,3277
4992,-12864,7872,22914,-13107,3277
6288,-12976,6704,24061,-13107,3277
7488,-12944,5456,25208,-13107,3277
8608,-12752,4144,26356,-13107,3277
9632,-12400,2784,27503,-13107,3277
10528,-11904,1376,28650,-13107,3277
11312,-11264,-48,29798,-13107,3277
11968,-10496,-1472,30945,-13107,3277
12480,-9600,-2880,32092,-13107,3277
12832,-8576,-4256,33240,-13107,3277
13040,-7456,-5584,34387,-13107,3277
13088,-6240,-6848,35534,-13107,3277
12976,-4944,-8032,36682,-13107,3277
12720,-3600,-9120,37829,-13107,3277
12304,-2208,-10096,38976,-13107,3277
11744,-768,-10960,40124,-13107,3277
11040,656,-11696,41271,-13107,3277
10192,2096,-12288,42418,-13107,3277
9232,3504,-12736,43566,-13107,3277
8160,4880,-13024,44713,-13107,3277
6976,6192,-13168,45860,-13107,3277
5728,7424,-13152,47008,-13107,3277
4384,8576,-12976,48155,-13107,3277
3008,9632,-12640,49302,-13107,3277
1584,10576,-12144,50450,-13107,3277
128,11376,-11504,51597,-13107,3277
-1312,12048,-10736,52744,-13107,3277
-2752,12592,-9840,53892,-13107,3277
-4160,12960,-8816,55039,-13107,3277
-5504,13184,-7680,56187,-13107,3277
-6800,13248,-6448,57334,-13107,3277
-8016,13168,-5152,58481,-13107,3277
-9120,12896,-3776,59629,-13107,19661
-9248,12400,-3152,60776,-13107,19661
-9392,11888,-2496,61923,-13107,19661
-9552,11392,-1824,63071,-13107,19661
-9744,10864,-1120,64218,-13107,19661
-9920,10304,-384,65365,-13107,19661
-10096,9696,400,977,-13107,19661
-10256,9040,1216,2124,-13107,19661
-10368,8320,2048,3271,-13107,19661
-10432,7536,2880,4419,-13107,19661
-10400,6688,3712,5566,-13107,19661
-10304,5776,4512,6713,-13107,19661
-10112,4816,5280,7861,-13107,19661
-9808,3824,5984,9008,-13107,19661
-9424,2800,6640,10155,-13107,19661
-8944,1744,7200,11303,-13107,19661
-8368,688,7664,12450,-13107,19661
-7696,-352,8048,13597,-13107,19661
-6944,-1360,8320,14745,-13107,19661
-6128,-2336,8480,15892,-13107,19661
-5248,-3280,8528,17039,-13107,19661
-4320,-4144,8464,18187,-13107,19661
-3360,-4944,8288,19334,-13107,19661
-2368,-5648,8016,20481,-13107,19661
-1360,-6272,7632,21629,-13107,19661
-352,-6800,7152,22776,-13107,19661
640,-7216,6576,23923,-13107,19661
1600,-7536,5936,25071,-13107,19661
2528,-7744,5200,26218,-13107,19661
3408,-7840,4416,27365,-13107,19661
4240,-7824,3584,28513,-13107,19661
4992,-7696,2720,29660,-13107,19661
5664,-7472,1808,30807,-13107,19661
6256,-7152,896,31955,-13107,19661
6768,-6736,-32,33102,-13107,19661
7168,-6224,-944,34249,-13107,19661
7488,-5648,-1840,35397,-13107,19661
7696,-4992,-2704,36544,-13107,19661
7808,-4272,-3536,37692,-13107,19661
7824,-3504,-4320,38839,-13107,19661
7728,-2688,-5040,39986,-13107,19661
7536,-1840,-5696,41134,-13107,19661
7248,-976,-6272,42281,-13107,19661
6880,-96,-6768,43428,-13107,19661
6416,768,-7184,44576,-13107,19661
5872,1632,-7504,45723,-13107,19661
5264,2480,-7744,46870,-13107,19661
4576,3296,-7872,48018,-13107,19661
3840,4064,-7920,49165,-13107,19661
3072,4784,-7856,50312,-13107,19661
2256,5456,-7696,51460,-13107,19661
1408,6048,-7456,52607,-13107,19661
544,6576,-7120,53754,-13107,19661
-320,7008,-6704,54902,-13107,19661
-1168,7376,-6192,56049,-13107,19661
-2016,7632,-5616,57196,-13107,19661
-2848,7808,-4976,58344,-13107,19661
-3632,7904,-4272,59491,-13107,19661
-4368,7888,-3520,60638,-13107,19661
-5056,7776,-2720,61786,-13107,19661
-5680,7584,-1888,62933,-13107,19661
-6240,7280,-1040,64080,-13107,19661
-6720,6912,-176,65228,-13107,19661
-7120,6448,688,839,-13107,19661
-7440,5904,1536,1986,-13107,19661
-7664,5296,2368,3134,-13107,19661
-7792,4624,3168,4281,-13107,19661
-7824,3888,3936,5428,-13107,19661
-7776,3120,4656,6576,-13107,19661
-7616,2320,5312,7723,-13107,19661
-7376,1472,5904,8870,-13107,19661
-7040,624,6416,10018,-13107,19661
-6624,-240,6864,11165,-13107,19661
-6128,-1088,7216,12312,-13107,19661
-5552,-1936,7488,13460,-13107,19661
-4912,-2752,7664,14607,-13107,19661
-4224,-3536,7760,15755,-13107,19661
-3472,-4272,7744,16902,-13107,19661
-2688,-4960,7632,18049,-13107,19661
-1872,-5568,7440,19197,-13107,19661
-1024,-6128,7152,20344,-13107,19661
-176,-6608,6784,21491,-13107,19661
688,-7008,6320,22639,-13107,19661
1520,-7328,5792,23786,-13107,19661
2352,-7536,5200,24933,-13107,19661
3152,-7680,4528,26081,-13107,19661
3904,-7712,3808,27228,-13107,19661
4608,-7648,3040,28375,-13107,19661
5264,-7504,2240,29523,-13107,19661
5840,-7264,1424,30670,-13107,19661
6368,-6928,576,31817,-13107,19661
6800,-6528,-272,32965,-13107,19661
7152,-6032,-1120,34112,-13107,19661
7408,-5472,-1952,35259,-13107,19661
7584,-4832,-2752,36407,-13107,19661
7680,-4144,-3536,37554,-13107,19661
7664,-3408,-4256,38701,-13107,19661
7568,-2624,-4928,39849,-13107,19661
7360,-1824,-5552,40996,-13107,19661
7088,-992,-6096,42143,-13107,19661
6720,-144,-6576,43291,-19661,-6554
5008,3120,-8128,44438,-19661,-6554
3248,6144,-9376,45585,-19661,-6554
1408,8912,-10320,46733,-19661,-6554
-480,11456,-10976,47880,-19661,-6554
-2400,13744,-11360,49027,-19661,-6554
-4336,15808,-11472,50175,-19661,-6554
-6320,17632,-11328,51322,-19661,-6554
-8336,18960,-10608,52469,-19661,-6554
-10352,19792,-9440,53617,-19661,-6554
-12320,20208,-7888,54764,-19661,-6554
-14160,20224,-6048,55911,-19661,-6554
-15872,19872,-4000,57059,-19661,-6554
-17392,19184,-1776,58206,-19661,-6554
-18720,18176,528,59353,-19661,-6554
-19792,16912,2896,60501,-19661,-6554
-20624,15376,5264,61648,-19661,-6554
-21184,13600,7584,62796,-19661,-6554
-21472,11648,9824,63943,-19661,-6554
-21472,9504,11952,65090,-19661,-6554
-21184,7248,13936,702,-19661,-6554
-20608,4864,15728,1849,-19661,-6554
-19760,2432,17328,2996,-19661,-6554
-18640,-48,18704,4144,-19661,-6554
-17280,-2528,19824,5291,-19661,-6554
-15696,-4992,20672,6438,-19661,-6554
-13888,-7360,21264,7586,-19661,-6554
-11904,-9648,21568,8733,-19661,-6554
-9776,-11808,21584,9880,-19661,-6554
-7488,-13824,21312,11028,-19661,-6554
-5120,-15632,20768,12175,-19661,-6554
-2688,-17248,19936,13322,-19661,-6554
-224,-18640,18864,14470,-19661,-6554
2256,-19776,17520,15617,-19661,-6554
4704,-20672,15968,16764,-19661,-6554
7072,-21280,14192,17912,-19661,-6554
9360,-21616,12240,19059,-19661,-6554
11536,-21664,10128,20206,-19661,-6554
13536,-21440,7888,21354,-19661,-6554
15376,-20928,5552,22501,-19661,-6554
17008,-20144,3136,23648,-19661,-6554
18432,-19104,688,24796,-19661,-6554
19600,-17824,-1776,25943,-19661,-6554
20528,-16320,-4208,27090,-19661,-6554
21184,-14592,-6592,28238,-19661,-6554
21568,-12688,-8880,29385,-19661,-6554
21680,-10624,-11056,30532,-19661,-6554
21504,-8432,-13088,31680,-19661,-6554
21072,-6128,-14944,32827,-19661,-6554
20352,-3744,-16608,33974,-19661,-6554
19376,-1312,-18064,35122,-19661,-6554
18160,1136,-19296,36269,-19661,-6554
16720,3552,-20272,37416,-19661,-6554
15072,5920,-20992,38564,-19661,-6554
13232,8224,-21456,39711,-19661,-6554
11216,10416,-21632,40858,-19661,-6554
9072,12464,-21536,42006,-19661,-6554
6800,14368,-21168,43153,-19661,-6554
4464,16080,-20544,44301,-19661,-6554
2064,17584,-19664,45448,-19661,-6554
-352,18880,-18528,46595,-19661,-6554
-2768,19920,-17152,47743,-19661,-6554
-5136,20720,-15584,48890,-19661,-6554
-7440,21248,-13808,50037,-19661,-6554
-9648,21520,-11872,51185,-19661,-6554
-11744,21520,-9776,52332,-19661,-6554
-13680,21248,-7584,53479,-19661,-6554
-15440,20720,-5280,54627,-19661,-6554
-17008,19920,-2912,55774,-19661,-6554
-18368,18880,-528,56921,-19661,-6554
-19488,17616,1872,58069,-19661,-6554
-20368,16128,4240,59216,-19661,-6554
-20992,14432,6560,60363,-19661,-6554
-21360,12576,8784,61511,-19661,-6554
-21456,10560,10896,62658,-19661,-6554
-21296,8400,12880,63805,-19661,-6554
-20864,6160,14704,64953,-19661,-6554
-20176,3840,16336,564,-19661,-6554
-19248,1472,17760,1711,-19661,-6554
-18064,-912,18976,2859,-19661,-6554
-16672,-3264,19952,4006,-19661,-6554
-15072,-5600,20672,5153,-19661,-6554
-13296,-7840,21136,6301,-19661,-6554
-11360,-10000,21360,7448,-19661,-6554
-9280,-12016,21296,8595,-19661,-6554
-7088,-13888,20976,9743,-19661,-6554
-4816,-15600,20400,10890,-19661,-6554
-2480,-17104,19584,12037,-19661,-6554
-128,-18400,18512,13185,-19661,-6554
2240,-19456,17232,14332,-19661,-6554
4560,-20288,15728,15479,-19661,-6554
6832,-20864,14032,16627,-19661,-6554
9024,-21200,12176,17774,-19661,-6554
11088,-21248,10176,18921,-19661,-6554
13024,-21056,8032,20069,-19661,-6554
14784,-20608,5808,21216,-19661,-6554
16368,-19888,3520,22363,-19661,-6554
17760,-18944,1184,23511,-19661,-6554
18928,-17760,-1152,24658,-19661,-6554
19856,-16368,-3488,25806,-19661,-6554
