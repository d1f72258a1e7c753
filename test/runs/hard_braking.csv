# record 2200 -6 0 -6 -14 -6 0
current_a,current_b,current_c,angle,target_d,target_q
0,0,0,10430,-9830,0
1072,-2912,1824,11578,-9830,0
1984,-5296,3312,12725,-9830,0
2832,-7120,4288,13872,-9830,0
3712,-8448,4736,15020,-9830,0
4608,-9376,4784,16167,-9830,0
5488,-9984,4496,17314,-9830,0
6336,-10320,3968,18462,-9830,0
7152,-10416,3280,19609,-9830,0
7888,-10336,2448,20756,-9830,0
8560,-10080,1520,21904,-9830,0
9152,-9680,528,23051,-9830,0
9648,-9168,-496,24198,-9830,0
10048,-8528,-1536,25346,-9830,0
10352,-7792,-2560,26493,-9830,0
10528,-6976,-3568,27641,-9830,0
10608,-6080,-4528,28788,-9830,0
10576,-5120,-5456,29935,-9830,0
10432,-4128,-6304,31083,-9830,0
10192,-3088,-7088,32230,-9830,0
9840,-2032,-7792,33377,-9830,0
9376,-960,-8416,34525,-9830,0
8832,112,-8944,35672,-9830,0
8208,1168,-9376,36819,-9830,0
7488,2208,-9696,37967,-9830,0
6704,3216,-9904,39114,-9830,0
5840,4176,-10016,40261,-9830,0
4944,5088,-10032,41409,-9830,0
3984,5936,-9920,42556,-9830,0
2992,6720,-9712,43703,-9830,0
1968,7424,-9392,44851,-9830,0
944,8048,-8992,45998,-9830,0
-96,8576,-8480,47145,-9830,0
-1120,9008,-7888,48293,-9830,0
-2128,9328,-7216,49440,-9830,0
-3104,9568,-6464,50587,-9830,0
-4048,9696,-5632,51735,-9830,0
-4944,9712,-4768,52882,-9830,0
-5792,9616,-3840,54029,-9830,0
-6560,9424,-2880,55177,-9830,0
-7248,9136,-1888,56324,-9830,0
-7872,8736,-864,57471,-9830,0
-8400,8256,144,58619,-9830,0
-8832,7680,1152,59766,-9830,0
-9168,7008,2144,60913,-9830,0
-9392,6272,3120,62061,-9830,0
-9520,5472,4048,63208,-9830,0
-9536,4608,4944,64355,-9830,0
-9456,3680,5776,65503,-9830,0
-9264,2736,6528,1114,-9830,0
-8976,1744,7232,2261,-9830,0
-8576,736,7840,3409,-9830,0
-8096,-272,8352,4556,-9830,0
-7504,-1280,8784,5703,-9830,0
-6848,-2256,9104,6851,-9830,0
-6096,-3232,9328,7998,-9830,0
-5296,-4160,9456,9146,-9830,0
-4416,-5040,9456,10293,-9830,0
-3504,-5872,9376,11440,-9830,0
-2544,-6624,9168,12588,-9830,0
-1552,-7312,8864,13735,-9830,0
-544,-7904,8448,14882,-9830,0
464,-8416,7952,16030,-9830,0
1472,-8832,7344,17177,-9830,0
2464,-9136,6672,18324,-9830,0
3440,-9344,5904,19472,-9830,0
4352,-9440,5088,20619,-9830,0
5232,-9440,4208,21766,-9830,0
6048,-9312,3264,22914,-9830,0
6800,-9104,2304,24061,-9830,0
7472,-8768,1296,25208,-9830,0
8048,-8336,288,26356,-9830,0
8544,-7792,-736,27503,-9830,0
8928,-7184,-1744,28650,-9830,0
9216,-6480,-2736,29798,-9830,0
9392,-5696,-3712,30945,-9830,0
9472,-4848,-4624,32092,-9830,0
9440,-3936,-5488,33240,-9830,0
9280,-2992,-6288,34387,-9830,0
9024,-2000,-7024,35534,-9830,0
8672,-992,-7680,36682,-9830,0
8192,48,-8240,37829,-9830,0
7632,1072,-8704,38976,-9830,0
6992,2080,-9056,40124,-9830,0
6256,3072,-9328,41271,-9830,0
5440,4032,-9472,42418,-9830,0
4560,4944,-9504,43566,-9830,0
3632,5792,-9424,44713,-9830,0
2656,6576,-9248,45860,-9830,0
1648,7296,-8944,47008,-9830,0
624,7920,-8544,48155,-9830,0
-400,8448,-8048,49302,-9830,0
-1440,8880,-7440,50450,-9830,0
-2464,9200,-6752,51597,-9830,0
-3440,9424,-5984,52744,-9830,0
-4400,9536,-5136,53892,-9830,0
-5296,9536,-4240,55039,-9830,0
-6128,9408,-3280,56187,-9830,0
-6896,9184,-2288,57334,-9830,0
-7584,8848,-1264,58481,-9830,0
-8176,8400,-224,59629,-9830,-22938
-10160,6160,4000,60776,-9830,-22938
-11696,3616,8080,61923,-9830,-22938
-12736,768,11968,63071,-9830,-22938
-13184,-2416,15584,64218,-9830,-22938
-12896,-5648,18544,65365,-9830,-22938
-11920,-8704,20640,977,-9830,-22938
-10432,-11568,22016,2124,-9830,-22938
-8512,-14224,22752,3271,-9830,-22938
-6272,-16656,22928,4419,-9830,-22938
-3776,-18832,22608,5566,-9830,-22938
-1104,-20720,21840,6713,-9830,-22938
1664,-22320,20656,7861,-9830,-22938
4480,-23600,19120,9008,-9830,-22938
7296,-24560,17264,10155,-9830,-22938
10048,-25152,15120,11303,-9830,-22938
12688,-25408,12720,12450,-9830,-22938
15168,-25312,10128,13597,-9830,-22938
17472,-24848,7376,14745,-9830,-22938
19536,-24048,4512,15892,-9830,-22938
21344,-22912,1568,17039,-9830,-22938
22880,-21472,-1408,18187,-9830,-22938
24096,-19712,-4384,19334,-9830,-22938
24992,-17696,-7280,20481,-9830,-22938
25552,-15456,-10096,21629,-9830,-22938
25776,-13008,-12768,22776,-9830,-22938
25664,-10400,-15280,23923,-9830,-22938
25232,-7664,-17568,25071,-9830,-22938
24464,-4832,-19648,26218,-9830,-22938
23392,-1920,-21456,27365,-9830,-22938
22016,992,-23008,28513,-9830,-22938
20368,3904,-24272,29660,-9830,-22938
18448,6768,-25216,30807,-9830,-22938
16320,9536,-25856,31955,-9830,-22938
13968,12192,-26176,33102,-9830,-22938
11456,14720,-26176,34249,-9830,-22938
8800,17040,-25840,35397,-9830,-22938
6032,19184,-25200,36544,-9830,-22938
3184,21072,-24256,37692,-9830,-22938
288,22720,-23008,38839,-9830,-22938
-2608,24096,-21488,39986,-9830,-22938
-5488,25184,-19696,41134,-9830,-22938
-8288,25952,-17664,42281,-9830,-22938
-11008,26432,-15424,43428,-9830,-22938
-13600,26592,-12976,44576,-9830,-22938
-16048,26432,-10384,45723,-9830,-22938
-18288,25936,-7664,46870,-9830,-22938
-20320,25152,-4832,48018,-9830,-22938
-22112,24064,-1952,49165,-9830,-22938
-23648,22672,976,50312,-9830,-22938
-24896,21008,3888,51460,-9830,-22938
-25856,19104,6752,52607,-9830,-22938
-26512,16960,9552,53754,-9830,-22938
-26848,14608,12240,54902,-9830,-22938
-26864,12080,14784,56049,-9830,-22938
-26560,9392,17168,57196,-9830,-22938
-25952,6592,19344,58344,-9830,-22938
-25024,3712,21296,59491,-9830,-22938
-23792,784,23008,60638,-9830,-22938
-22272,-2160,24432,61786,-9830,-22938
-20496,-5088,25584,62933,-9830,-22938
-18464,-7968,26416,64080,-9830,-22938
-16208,-10752,26944,65228,-9830,-22938
-13760,-13408,27152,839,-9830,-22938
-11136,-15920,27040,1986,-9830,-22938
-8368,-18240,26608,3134,-9830,-22938
-5504,-20336,25856,4281,-9830,-22938
-2576,-22208,24784,5428,-9830,-22938
400,-23824,23424,6576,-9830,-22938
3376,-25152,21776,7723,-9830,-22938
6304,-26176,19872,8870,-9830,-22938
9168,-26896,17728,10018,-9830,-22938
11936,-27312,15376,11165,-9830,-22938
14560,-27376,12816,12312,-9830,-22938
17008,-27136,10112,13460,-9830,-22938
19264,-26560,7280,14607,-9830,-22938
21296,-25648,4368,15755,-9830,-22938
23056,-24448,1392,16902,-9830,-22938
24560,-22944,-1600,18049,-9830,-22938
25760,-21184,-4576,19197,-9830,-22938
26656,-19152,-7504,20344,-9830,-22938
27232,-16880,-10352,21491,-9830,-22938
27488,-14432,-13072,22639,-9830,-22938
27408,-11792,-15632,23786,-9830,-22938
27008,-9008,-18000,24933,-9830,-22938
26288,-6112,-20176,26081,-9830,-22938
25248,-3152,-22096,27228,-9830,-22938
23904,-144,-23744,28375,-9830,-22938
22272,2864,-25120,29523,-9830,-22938
20368,5840,-26208,30670,-9830,-22938
18224,8736,-26960,31817,-9830,-22938
15856,11536,-27392,32965,-9830,-22938
13296,14208,-27504,34112,-9830,-22938
10592,16704,-27280,35259,-9830,-22938
7744,18992,-26736,36407,-9830,-22938
4800,21056,-25872,37554,-9830,-22938
1808,22880,-24688,38701,-9830,-22938
-1216,24416,-23200,39849,-9830,-22938
-4208,25648,-21440,40996,-9830,-22938
-7168,26592,-19424,42143,-9830,-22938
-10032,27200,-17168,43291,-9830,0
-10672,26496,-15840,44438,-9830,0
-11328,25680,-14352,45585,-9830,0
-11984,24736,-12752,46733,-9830,0
-12608,23648,-11040,47880,-9830,0
-13168,22416,-9264,49027,-9830,0
-13616,21056,-7440,50175,-9830,0
-13952,19552,-5600,51322,-9830,0
-14144,17936,-3792,52469,-9830,0
-14160,16224,-2048,53617,-9830,0
-14000,14416,-416,54764,-9830,0
-13664,12592,1072,55911,-9830,0
-13168,10752,2416,57059,-9830,0
-12496,8944,3552,58206,-9830,0
-11712,7216,4480,59353,-9830,0
-10912,5648,5264,60501,-9830,0
-10208,4256,5952,61648,-9830,0
-9552,2976,6576,62796,-9830,0
-8928,1824,7104,63943,-9830,0
-8288,736,7552,65090,-9830,0
-7648,-272,7920,702,-9830,0
-6976,-1216,8208,1849,-9830,0
-6288,-2112,8416,2996,-9830,0
-5584,-2944,8528,4144,-9830,0
-4832,-3744,8576,5291,-9830,0
-4080,-4464,8544,6438,-9830,0
-3296,-5136,8432,7586,-9830,0
-2496,-5744,8240,8733,-9830,0
-1680,-6304,7984,9880,-9830,0
-864,-6800,7664,11028,-9830,0
-48,-7216,7264,12175,-9830,0
768,-7568,6800,13322,-9830,0
1568,-7856,6288,14470,-9830,0
2352,-8064,5712,15617,-9830,0
3104,-8192,5104,16764,-9830,0
3840,-8256,4432,17912,-9830,0
4528,-8240,3712,19059,-9830,0
5168,-8144,2976,20206,-9830,0
5776,-7968,2192,21354,-9830,0
6336,-7728,1392,22501,-9830,0
6816,-7408,592,23648,-9830,0
7232,-7008,-224,24796,-9830,0
7600,-6544,-1040,25943,-9830,0
7872,-6016,-1856,27090,-9830,0
8080,-5424,-2656,28238,-9830,0
8208,-4784,-3424,29385,-9830,0
8256,-4096,-4176,30532,-9830,0
8224,-3344,-4864,31680,-9830,0
8096,-2560,-5536,32827,-9830,0
7888,-1760,-6128,33974,-9830,0
7600,-928,-6672,35122,-9830,0
7248,-80,-7168,36269,-9830,0
6800,768,-7568,37416,-9830,0
6272,1616,-7904,38564,-9830,0
5696,2464,-8144,39711,-9830,0
5040,3280,-8320,40858,-9830,0
4336,4064,-8384,42006,-9830,0
3568,4800,-8384,43153,-9830,0
2768,5504,-8272,44301,-9830,0
1936,6160,-8096,45448,-9830,0
1072,6736,-7808,46595,-9830,0
192,7264,-7440,47743,-9830,0
-704,7696,-6992,48890,-9830,0
-1600,8048,-6464,50037,-9830,0
-2464,8320,-5856,51185,-9830,0
-3328,8512,-5184,52332,-9830,0
-4144,8592,-4448,53479,-9830,0
-4928,8576,-3648,54627,-9830,0
-5664,8480,-2816,55774,-9830,0
-6336,8272,-1952,56921,-9830,0
-6944,7984,-1040,58069,-9830,0
-7472,7600,-128,59216,-9830,0
-7920,7120,800,60363,-9830,0
-8288,6560,1728,61511,-9830,0
-8544,5920,2640,62658,-9830,0
-8720,5216,3520,63805,-9830,0
-8800,4432,4368,64953,-9830,0
-8784,3600,5168,564,-9830,0
-8656,2736,5920,1711,-9830,0
-8416,1824,6608,2859,-9830,0
-8096,880,7216,4006,-9830,0
-7680,-80,7744,5153,-9830,0
-7152,-1040,8192,6301,-9830,0
-6560,-1984,8544,7448,-9830,0
-5888,-2912,8800,8595,-9830,0
-5136,-3824,8944,9743,-9830,0
-4320,-4688,8992,10890,-9830,0
-3440,-5504,8944,12037,-9830,0
-2528,-6256,8784,13185,-9830,0
-1584,-6928,8512,14332,-9830,0
-608,-7536,8144,15479,-9830,0
384,-8064,7680,16627,-9830,0
1360,-8480,7120,17774,-9830,0
2336,-8800,6480,18921,-9830,0
3280,-9024,5744,20069,-9830,0
4192,-9152,4960,21216,-9830,0
5072,-9152,4096,22363,-9830,0
5872,-9056,3184,23511,-9830,0
6624,-8848,2240,24658,-9830,0
7296,-8544,1248,25806,-9830,0
