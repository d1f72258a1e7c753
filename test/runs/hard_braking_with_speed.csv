# record --with-speed 2200 -6 0 -6 -14 -6 0
current_a,current_b,current_c,angle,target_d,target_q
0,0,0,10430,-9830,0
2064,-2032,-32,11578,-9830,0
2480,-3664,1184,12725,-9830,0
2928,-4992,2064,13872,-9830,0
3424,-6080,2656,15020,-9830,0
3952,-6960,3008,16167,-9830,0
4480,-7648,3168,17314,-9830,0
5008,-8160,3152,18462,-9830,0
5520,-8512,2992,19609,-9830,0
6016,-8736,2736,20756,-9830,0
6464,-8864,2400,21904,-9830,0
6896,-8880,2000,23051,-9830,0
7296,-8848,1552,24198,-9830,0
7696,-8736,1040,25346,-9830,0
8176,-8528,352,26493,-9830,0
8672,-8176,-496,27641,-9830,0
9136,-7696,-1440,28788,-9830,0
9520,-7072,-2448,29935,-9830,0
9808,-6336,-3472,31083,-9830,0
9968,-5488,-4480,32230,-9830,0
10000,-4544,-5456,33377,-9830,0
9904,-3536,-6368,34525,-9830,0
9680,-2480,-7184,35672,-9830,0
9312,-1392,-7920,36819,-9830,0
8832,-288,-8544,37967,-9830,0
8256,816,-9072,39114,-9830,0
7568,1920,-9488,40261,-9830,0
6800,2992,-9792,41409,-9830,0
5952,4016,-9968,42556,-9830,0
5024,4992,-10016,43703,-9830,0
4032,5920,-9952,44851,-9830,0
2992,6768,-9760,45998,-9830,0
1920,7536,-9456,47145,-9830,0
832,8208,-9040,48293,-9830,0
-256,8768,-8512,49440,-9830,0
-1344,9232,-7888,50587,-9830,0
-2432,9600,-7168,51735,-9830,0
-3472,9840,-6352,52882,-9830,0
-4480,9952,-5472,54029,-9830,0
-5424,9952,-4512,55177,-9830,0
-6304,9824,-3520,56324,-9830,0
-7120,9584,-2464,57471,-9830,0
-7840,9232,-1392,58619,-9830,0
-8448,8768,-304,59766,-9830,0
-8976,8192,784,60913,-9830,0
-9392,7520,1872,62061,-9830,0
-9680,6752,2928,63208,-9830,0
-9872,5920,3952,64355,-9830,0
-9920,5008,4928,65503,-9830,0
-9872,4032,5840,1114,-9830,0
-9696,3008,6688,2261,-9830,0
-9392,1952,7456,3409,-9830,0
-8992,864,8112,4556,-9830,0
-8464,-224,8688,5703,-9830,0
-7856,-1312,9168,6851,-9830,0
-7136,-2368,9520,7998,-9830,0
-6336,-3408,9760,9146,-9830,0
-5472,-4416,9888,10293,-9830,0
-4528,-5360,9888,11440,-9830,0
-3536,-6240,9776,12588,-9830,0
-2496,-7040,9536,13735,-9830,0
-1424,-7760,9200,14882,-9830,0
-336,-8400,8736,16030,-9830,0
752,-8912,8176,17177,-9830,0
1824,-9328,7504,18324,-9830,0
2880,-9632,6752,19472,-9830,0
3888,-9808,5920,20619,-9830,0
4864,-9888,5008,21766,-9830,0
5776,-9824,4048,22914,-9830,0
6624,-9664,3040,24061,-9830,0
7392,-9376,1984,25208,-9830,0
8064,-8976,912,26356,-9830,0
8640,-8464,-176,27503,-9830,0
9120,-7856,-1264,28650,-9830,0
9472,-7136,-2336,29798,-9830,0
9728,-6352,-3376,30945,-9830,0
9856,-5488,-4368,32092,-9830,0
9856,-4544,-5312,33240,-9830,0
9744,-3552,-6192,34387,-9830,0
9520,-2528,-6992,35534,-9830,0
9184,-1456,-7712,36682,-9830,0
8720,-384,-8352,37829,-9830,0
8176,704,-8864,38976,-9830,0
7520,1776,-9296,40124,-9830,0
6768,2832,-9600,41271,-9830,0
5936,3856,-9792,42418,-9830,0
5024,4832,-9856,43566,-9830,0
4064,5744,-9808,44713,-9830,0
3056,6576,-9648,45860,-9830,0
2016,7344,-9360,47008,-9830,0
944,8016,-8960,48155,-9830,0
-144,8592,-8464,49302,-9830,0
-1216,9072,-7856,50450,-9830,0
-2288,9440,-7152,51597,-9830,0
-3328,9696,-6368,52744,-9830,0
-4320,9824,-5504,53892,-9830,0
-5264,9840,-4576,55039,-9830,0
-6144,9744,-3600,56187,-9830,0
-6944,9520,-2560,57334,-9830,0
-7680,9184,-1504,58481,-9830,0
-8304,8736,-432,59629,-9830,-22938
-8832,8176,656,60776,-9830,-22938
-10288,5456,4848,61923,-9830,-22938
-11264,2448,8816,63071,-9830,-22938
-11632,-880,12496,64218,-9830,-22938
-11280,-4480,15776,65365,-9830,-22938
-10176,-8272,18448,977,-9830,-22938
-8288,-12048,20320,2124,-9830,-22938
-5760,-15520,21296,3271,-9830,-22938
-2880,-18496,21376,4419,-9830,-22938
144,-20912,20768,5566,-9830,-22938
3152,-22768,19616,6713,-9830,-22938
6080,-24160,18080,7861,-9830,-22938
8896,-25136,16240,9008,-9830,-22938
11584,-25744,14160,10155,-9830,-22938
14096,-25984,11872,11303,-9830,-22938
16464,-25888,9440,12450,-9830,-22938
18640,-25488,6864,13597,-9830,-22938
20608,-24784,4176,14745,-9830,-22938
22336,-23776,1440,15892,-9830,-22938
23840,-22480,-1360,17039,-9830,-22938
25088,-20928,-4144,18187,-9830,-22938
26048,-19136,-6912,19334,-9830,-22938
26720,-17104,-9632,20481,-9830,-22938
27104,-14864,-12256,21629,-9830,-22938
27200,-12432,-14768,22776,-9830,-22938
26960,-9856,-17120,23923,-9830,-22938
26432,-7136,-19296,25071,-9830,-22938
25600,-4336,-21264,26218,-9830,-22938
24480,-1456,-23008,27365,-9830,-22938
23056,1440,-24496,28513,-9830,-22938
21376,4336,-25728,29660,-9830,-22938
19440,7216,-26656,30807,-9830,-22938
17280,10000,-27296,31955,-9830,-22938
14912,12704,-27616,33102,-9830,-22938
12352,15248,-27616,34249,-9830,-22938
9664,17648,-27296,35397,-9830,-22938
6832,19840,-26672,36544,-9830,-22938
3920,21808,-25728,37692,-9830,-22938
960,23536,-24496,38839,-9830,-22938
-2032,24992,-22960,39986,-9830,-22938
-5008,26160,-21168,41134,-9830,-22938
-7920,27040,-19120,42281,-9830,-22938
-10752,27584,-16832,43428,-9830,-22938
-13456,27808,-14352,44576,-9830,-22938
-16016,27712,-11696,45723,-9830,-22938
-18384,27280,-8896,46870,-9830,-22938
-20544,26544,-5984,48018,-9830,-22938
-22464,25472,-3008,49165,-9830,-22938
-24128,24112,16,50312,-9830,-22938
-25504,22464,3040,51460,-9830,-22938
-26560,20544,6032,52607,-9830,-22938
-27328,18368,8960,53754,-9830,-22938
-27760,15984,11776,54902,-9830,-22938
-27856,13408,14448,56049,-9830,-22938
-27632,10656,16960,57196,-9830,-22938
-27072,7792,19280,58344,-9830,-22938
-26176,4816,21360,59491,-9830,-22938
-24976,1792,23184,60638,-9830,-22938
-23488,-1248,24736,61786,-9830,-22938
-21712,-4288,25984,62933,-9830,-22938
-19664,-7264,26944,64080,-9830,-22938
-17392,-10176,27552,65228,-9830,-22938
-14896,-12944,27856,839,-9830,-22938
-12240,-15568,27808,1986,-9830,-22938
-9424,-18016,27424,3134,-9830,-22938
-6496,-20224,26720,4281,-9830,-22938
-3488,-22208,25696,5428,-9830,-22938
-432,-23920,24352,6576,-9830,-22938
2624,-25344,22720,7723,-9830,-22938
5648,-26464,20816,8870,-9830,-22938
8608,-27264,18656,10018,-9830,-22938
11456,-27728,16272,11165,-9830,-22938
14176,-27872,13696,12312,-9830,-22938
16720,-27664,10944,13460,-9830,-22938
19072,-27136,8080,14607,-9830,-22938
21184,-26272,5104,15755,-9830,-22938
23040,-25104,2064,16902,-9830,-22938
24624,-23616,-992,18049,-9830,-22938
25904,-21856,-4048,19197,-9830,-22938
26880,-19824,-7056,20344,-9830,-22938
27520,-17552,-9968,21491,-9830,-22938
27840,-15072,-12752,22639,-9830,-22938
27808,-12416,-15392,23786,-9830,-22938
27456,-9600,-17856,24933,-9830,-22938
26768,-6672,-20096,26081,-9830,-22938
25760,-3664,-22096,27228,-9830,-22938
24432,-608,-23824,28375,-9830,-22938
22816,2448,-25264,29523,-9830,-22938
20912,5488,-26400,30670,-9830,-22938
18768,8448,-27216,31817,-9830,-22938
16400,11312,-27712,32965,-9830,-22938
13824,14048,-27856,34112,-9830,-22938
11088,16592,-27680,35259,-9830,-22938
8208,18960,-27168,36407,-9830,-22938
5232,21088,-26320,37554,-9830,-22938
2208,22960,-25152,38701,-9830,-22938
-864,24544,-23680,39849,-9830,-22938
-3920,25840,-21936,40996,-9830,-22938
-6912,26832,-19920,42143,-9830,-22938
-9840,27488,-17648,43291,-9830,0
-12640,27824,-15184,44438,-9830,0
-13360,26944,-13584,45585,-9830,0
-13968,25952,-11984,46733,-9830,0
-14528,24832,-10304,47880,-9830,0
-14992,23584,-8576,49027,-9830,0
-15360,22192,-6832,50175,-9830,0
-15600,20704,-5104,51322,-9830,0
-15680,19104,-3424,52469,-9830,0
-15600,17424,-1824,53617,-9830,0
-15360,15712,-336,54764,-9830,0
-14960,13984,992,55911,-9830,0
-14416,12288,2128,57059,-9830,0
-13760,10688,3072,58206,-9830,0
-13024,9216,3808,59353,-9830,0
-12272,7904,4368,60501,-9830,0
-11568,6800,4768,61648,-9830,0
-10944,5888,5056,62796,-9830,0
-10448,5152,5296,63943,-9830,0
-10112,4464,5648,65090,-9830,0
-9888,3760,6128,702,-9830,0
-9680,2960,6720,1849,-9830,0
-9456,2096,7360,2996,-9830,0
-9136,1136,8000,4144,-9830,0
-8720,128,8592,5291,-9830,0
-8176,-928,9104,6438,-9830,0
-7536,-2000,9536,7586,-9830,0
-6768,-3072,9840,8733,-9830,0
-5920,-4112,10032,9880,-9830,0
-4992,-5104,10096,11028,-9830,0
-4000,-6016,10016,12175,-9830,0
-2960,-6880,9824,13322,-9830,0
-1872,-7648,9520,14470,-9830,0
-768,-8320,9088,15617,-9830,0
336,-8880,8544,16764,-9830,0
1440,-9344,7904,17912,-9830,0
2528,-9696,7168,19059,-9830,0
3584,-9920,6336,20206,-9830,0
4592,-10032,5440,21354,-9830,0
5536,-10016,4480,22501,-9830,0
6416,-9872,3456,23648,-9830,0
7216,-9632,2400,24796,-9830,0
7936,-9264,1328,25943,-9830,0
8560,-8784,224,27090,-9830,0
9072,-8192,-880,28238,-9830,0
9472,-7504,-1968,29385,-9830,0
9760,-6736,-3024,30532,-9830,0
9920,-5872,-4048,31680,-9830,0
9984,-4944,-5024,32827,-9830,0
9904,-3968,-5936,33974,-9830,0
9728,-2944,-6784,35122,-9830,0
9424,-1872,-7536,36269,-9830,0
8992,-784,-8208,37416,-9830,0
8464,304,-8768,38564,-9830,0
7840,1392,-9232,39711,-9830,0
7120,2464,-9584,40858,-9830,0
6304,3504,-9808,42006,-9830,0
5408,4512,-9936,43153,-9830,0
4464,5456,-9920,44301,-9830,0
3472,6336,-9792,45448,-9830,0
2416,7136,-9552,46595,-9830,0
1344,7840,-9200,47743,-9830,0
256,8464,-8720,48890,-9830,0
-832,8976,-8144,50037,-9830,0
-1904,9376,-7472,51185,-9830,0
-2960,9680,-6720,52332,-9830,0
-3984,9856,-5872,53479,-9830,0
-4960,9920,-4960,54627,-9830,0
-5872,9856,-3984,55774,-9830,0
-6704,9664,-2960,56921,-9830,0
-7472,9360,-1904,58069,-9830,0
-8144,8960,-816,59216,-9830,0
-8704,8432,272,60363,-9830,0
-9168,7808,1360,61511,-9830,0
-9520,7104,2416,62658,-9830,0
-9760,6304,3456,63805,-9830,0
-9872,5424,4448,64953,-9830,0
-9872,4480,5392,564,-9830,0
-9760,3488,6272,1711,-9830,0
-9520,2448,7072,2859,-9830,0
-9168,1376,7792,4006,-9830,0
-8704,288,8400,5153,-9830,0
-8128,-784,8928,6301,-9830,0
-7472,-1872,9328,7448,-9830,0
-6704,-2912,9632,8595,-9830,0
-5872,-3936,9808,9743,-9830,0
-4960,-4912,9872,10890,-9830,0
-4000,-5808,9808,12037,-9830,0
-2992,-6656,9632,13185,-9830,0
-1936,-7408,9344,14332,-9830,0
-864,-8080,8944,15479,-9830,0
224,-8656,8432,16627,-9830,0
1312,-9120,7824,17774,-9830,0
2368,-9472,7104,18921,-9830,0
3408,-9728,6320,20069,-9830,0
4400,-9840,5440,21216,-9830,0
5344,-9856,4512,22363,-9830,0
6224,-9744,3520,23511,-9830,0
7024,-9504,2480,24658,-9830,0
7744,-9152,1408,25806,-9830,0
