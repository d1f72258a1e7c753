# record 2200 -6 0 -6 -14 -6 0
current_a,current_b,current_c,angle,target_d,target_q
0,0,0,10430,-9830,0
1072,-2912,1824,11578,-9830,0
2000,-5312,3312,12725,-9830,0
2784,-7200,4416,13872,-9830,0
3632,-8576,4944,15020,-9830,0
4512,-9552,5024,16167,-9830,0
5408,-10192,4784,17314,-9830,0
6288,-10560,4272,18462,-9830,0
7120,-10688,3584,19609,-9830,0
7888,-10624,2736,20756,-9830,0
8592,-10400,1808,21904,-9830,0
9216,-10016,784,23051,-9830,0
9744,-9488,-256,24198,-9830,0
10176,-8848,-1328,25346,-9830,0
10512,-8112,-2384,26493,-9830,0
10720,-7280,-3424,27641,-9830,0
10816,-6384,-4432,28788,-9830,0
10800,-5408,-5392,29935,-9830,0
10672,-4384,-6288,31083,-9830,0
10448,-3328,-7104,32230,-9830,0
10096,-2256,-7840,33377,-9830,0
9648,-1152,-8496,34525,-9830,0
9088,-48,-9040,35672,-9830,0
8464,1040,-9504,36819,-9830,0
7728,2112,-9840,37967,-9830,0
6928,3152,-10080,39114,-9830,0
6064,4144,-10208,40261,-9830,0
5136,5072,-10224,41409,-9830,0
4160,5952,-10128,42556,-9830,0
3152,6768,-9920,43703,-9830,0
2112,7488,-9600,44851,-9830,0
1056,8128,-9200,45998,-9830,0
0,8688,-8688,47145,-9830,0
-1056,9136,-8080,48293,-9830,0
-2080,9472,-7392,49440,-9830,0
-3088,9712,-6624,50587,-9830,0
-4064,9856,-5792,51735,-9830,0
-4976,9872,-4896,52882,-9830,0
-5824,9792,-3952,54029,-9830,0
-6624,9600,-2976,55177,-9830,0
-7328,9296,-1968,56324,-9830,0
-7968,8896,-944,57471,-9830,0
-8496,8400,96,58619,-9830,0
-8944,7808,1136,59766,-9830,0
-9280,7136,2144,60913,-9830,0
-9520,6400,3136,62061,-9830,0
-9648,5568,4080,63208,-9830,0
-9680,4688,4976,64355,-9830,0
-9584,3760,5824,65503,-9830,0
-9392,2784,6608,1114,-9830,0
-9104,1792,7312,2261,-9830,0
-8688,768,7920,3409,-9830,0
-8192,-256,8448,4556,-9830,0
-7616,-1280,8880,5703,-9830,0
-6928,-2272,9216,6851,-9830,0
-6176,-3264,9440,7998,-9830,0
-5360,-4192,9552,9146,-9830,0
-4480,-5088,9568,10293,-9830,0
-3536,-5920,9472,11440,-9830,0
-2576,-6688,9264,12588,-9830,0
-1568,-7376,8944,13735,-9830,0
-544,-7984,8528,14882,-9830,0
480,-8496,8016,16030,-9830,0
1488,-8912,7424,17177,-9830,0
2496,-9232,6736,18324,-9830,0
3472,-9424,5968,19472,-9830,0
4400,-9536,5120,20619,-9830,0
5280,-9520,4224,21766,-9830,0
6112,-9392,3280,22914,-9830,0
6848,-9168,2304,24061,-9830,0
7520,-8832,1296,25208,-9830,0
8112,-8384,272,26356,-9830,0
8608,-7856,-752,27503,-9830,0
8992,-7216,-1776,28650,-9830,0
9280,-6512,-2768,29798,-9830,0
9472,-5728,-3744,30945,-9830,0
9536,-4864,-4672,32092,-9830,0
9488,-3952,-5536,33240,-9830,0
9328,-2992,-6336,34387,-9830,0
9072,-2000,-7072,35534,-9830,0
8704,-976,-7728,36682,-9830,0
8240,64,-8288,37829,-9830,0
7664,1088,-8752,38976,-9830,0
7008,2112,-9120,40124,-9830,0
6272,3104,-9376,41271,-9830,0
5456,4064,-9520,42418,-9830,0
4576,4976,-9552,43566,-9830,0
3632,5840,-9472,44713,-9830,0
2656,6624,-9280,45860,-9830,0
1648,7328,-8976,47008,-9830,0
608,7968,-8576,48155,-9830,0
-432,8496,-8064,49302,-9830,0
-1472,8912,-7456,50450,-9830,0
-2480,9248,-6768,51597,-9830,0
-3472,9456,-5984,52744,-9830,0
-4432,9568,-5136,53892,-9830,0
-5328,9568,-4240,55039,-9830,0
-6160,9440,-3280,56187,-9830,0
-6928,9200,-2272,57334,-9830,0
-7616,8864,-1248,58481,-9830,0
-8208,8416,-208,59629,-9830,-22938
-10192,6176,4016,60776,-9830,-22938
-11728,3632,8096,61923,-9830,-22938
-12752,768,11984,63071,-9830,-22938
-13200,-2416,15600,64218,-9830,-22938
-12944,-5904,18848,65365,-9830,-22938
-11984,-9216,21200,977,-9830,-22938
-10432,-12288,22720,2124,-9830,-22938
-8448,-15104,23536,3271,-9830,-22938
-6096,-17648,23744,4419,-9830,-22938
-3504,-19888,23408,5566,-9830,-22938
-736,-21840,22576,6713,-9830,-22938
2144,-23472,21312,7861,-9830,-22938
5072,-24752,19680,9008,-9830,-22938
7968,-25664,17712,10155,-9830,-22938
10800,-26240,15440,11303,-9830,-22938
13504,-26432,12928,12450,-9830,-22938
16048,-26256,10208,13597,-9830,-22938
18384,-25728,7344,14745,-9830,-22938
20480,-24848,4384,15892,-9830,-22938
22288,-23648,1360,17039,-9830,-22938
23824,-22160,-1664,18187,-9830,-22938
25040,-20384,-4656,19334,-9830,-22938
25936,-18336,-7600,20481,-9830,-22938
26512,-16080,-10432,21629,-9830,-22938
26752,-13600,-13136,22776,-9830,-22938
26640,-10960,-15680,23923,-9830,-22938
26208,-8192,-18032,25071,-9830,-22938
25456,-5312,-20144,26218,-9830,-22938
24384,-2368,-22016,27365,-9830,-22938
23008,608,-23632,28513,-9830,-22938
21360,3584,-24944,29660,-9830,-22938
19440,6512,-25952,30807,-9830,-22938
17280,9360,-26656,31955,-9830,-22938
14912,12112,-27024,33102,-9830,-22938
12368,14704,-27072,34249,-9830,-22938
9648,17136,-26800,35397,-9830,-22938
6832,19360,-26192,36544,-9830,-22938
3920,21344,-25264,37692,-9830,-22938
944,23088,-24032,38839,-9830,-22938
-2032,24560,-22528,39986,-9830,-22938
-4992,25728,-20736,41134,-9830,-22938
-7904,26592,-18688,42281,-9830,-22938
-10720,27136,-16416,43428,-9830,-22938
-13408,27344,-13952,44576,-9830,-22938
-15936,27248,-11312,45723,-9830,-22938
-18288,26816,-8528,46870,-9830,-22938
-20416,26064,-5648,48018,-9830,-22938
-22304,24992,-2688,49165,-9830,-22938
-23936,23632,304,50312,-9830,-22938
-25280,21968,3296,51460,-9830,-22938
-26320,20064,6256,52607,-9830,-22938
-27056,17904,9152,53754,-9830,-22938
-27456,15520,11936,54902,-9830,-22938
-27536,12960,14576,56049,-9830,-22938
-27280,10240,17056,57196,-9830,-22938
-26704,7392,19328,58344,-9830,-22938
-25808,4448,21360,59491,-9830,-22938
-24608,1456,23152,60638,-9830,-22938
-23104,-1568,24672,61786,-9830,-22938
-21328,-4576,25888,62933,-9830,-22938
-19280,-7520,26800,64080,-9830,-22938
-17008,-10384,27392,65228,-9830,-22938
-14528,-13136,27664,839,-9830,-22938
-11888,-15712,27600,1986,-9830,-22938
-9088,-18128,27200,3134,-9830,-22938
-6176,-20304,26480,4281,-9830,-22938
-3184,-22256,25440,5428,-9830,-22938
-160,-23936,24096,6576,-9830,-22938
2864,-25328,22464,7723,-9830,-22938
5872,-26432,20560,8870,-9830,-22938
8800,-27200,18400,10018,-9830,-22938
11632,-27664,16032,11165,-9830,-22938
14320,-27776,13456,12312,-9830,-22938
16848,-27568,10720,13460,-9830,-22938
19168,-27024,7856,14607,-9830,-22938
21264,-26160,4896,15755,-9830,-22938
23104,-24976,1872,16902,-9830,-22938
24672,-23488,-1184,18049,-9830,-22938
25936,-21728,-4208,19197,-9830,-22938
26896,-19696,-7200,20344,-9830,-22938
27536,-17424,-10096,21491,-9830,-22938
27840,-14944,-12880,22639,-9830,-22938
27808,-12288,-15520,23786,-9830,-22938
27440,-9488,-17952,24933,-9830,-22938
26752,-6560,-20192,26081,-9830,-22938
25728,-3552,-22176,27228,-9830,-22938
24416,-512,-23904,28375,-9830,-22938
22784,2544,-25344,29523,-9830,-22938
20896,5584,-26464,30670,-9830,-22938
18752,8544,-27280,31817,-9830,-22938
16368,11408,-27776,32965,-9830,-22938
13808,14128,-27936,34112,-9830,-22938
11072,16688,-27744,35259,-9830,-22938
8192,19040,-27232,36407,-9830,-22938
5216,21168,-26384,37554,-9830,-22938
2176,23040,-25232,38701,-9830,-22938
-880,24640,-23760,39849,-9830,-22938
-3936,25952,-22000,40996,-9830,-22938
-6960,26944,-19984,42143,-9830,-22938
-9888,27600,-17728,43291,-9830,0
-10800,26880,-16080,44438,-9830,0
-11712,26016,-14304,45585,-9830,0
-12576,25024,-12448,46733,-9830,0
-13376,23888,-10512,47880,-9830,0
-14064,22592,-8528,49027,-9830,0
-14640,21152,-6528,50175,-9830,0
-15040,19584,-4544,51322,-9830,0
-15280,17888,-2608,52469,-9830,0
-15328,16080,-752,53617,-9830,0
-15184,14192,992,54764,-9830,0
-14832,12256,2576,55911,-9830,0
-14304,10320,3984,57059,-9830,0
-13600,8400,5200,58206,-9830,0
-12736,6544,6192,59353,-9830,0
-11760,4784,6960,60501,-9830,0
-10688,3168,7520,61648,-9830,0
-9584,1728,7872,62796,-9830,0
-8480,448,8048,63943,-9830,0
-7408,-672,8064,65090,-9830,0
-6384,-1600,7984,702,-9830,0
-5424,-2400,7808,1849,-9830,0
-4544,-3056,7584,2996,-9830,0
-3728,-3600,7328,4144,-9830,0
-2976,-4064,7040,5291,-9830,0
-2272,-4464,6736,6438,-9830,0
-1632,-4784,6416,7586,-9830,0
-1024,-5072,6112,8733,-9830,0
-448,-5344,5792,9880,-9830,0
128,-5584,5456,11028,-9830,0
704,-5792,5104,12175,-9830,0
1248,-5984,4736,13322,-9830,0
1792,-6128,4336,14470,-9830,0
2320,-6224,3904,15617,-9830,0
2832,-6288,3472,16764,-9830,0
3328,-6320,2992,17912,-9830,0
3808,-6304,2496,19059,-9830,0
4272,-6224,1968,20206,-9830,0
4704,-6112,1408,21354,-9830,0
5104,-5952,848,22501,-9830,0
5472,-5728,256,23648,-9830,0
5808,-5456,-352,24796,-9830,0
6096,-5136,-960,25943,-9830,0
6336,-4768,-1568,27090,-9830,0
6528,-4352,-2176,28238,-9830,0
6672,-3872,-2784,29385,-9830,0
6752,-3360,-3392,30532,-9830,0
6768,-2800,-3968,31680,-9830,0
6720,-2208,-4512,32827,-9830,0
6592,-1568,-5024,33974,-9830,0
6416,-912,-5520,35122,-9830,0
6176,-224,-5952,36269,-9830,0
5856,480,-6336,37416,-9830,0
5488,1184,-6656,38564,-9830,0
5040,1888,-6928,39711,-9830,0
4528,2608,-7136,40858,-9830,0
3968,3296,-7264,42006,-9830,0
3344,3968,-7312,43153,-9830,0
2688,4608,-7296,44301,-9830,0
1984,5216,-7200,45448,-9830,0
1248,5776,-7008,46595,-9830,0
480,6272,-6752,47743,-9830,0
-304,6720,-6416,48890,-9830,0
-1104,7104,-5984,50037,-9830,0
-1904,7392,-5504,51185,-9830,0
-2688,7632,-4944,52332,-9830,0
-3456,7776,-4320,53479,-9830,0
-4192,7824,-3632,54627,-9830,0
-4896,7792,-2912,55774,-9830,0
-5552,7680,-2128,56921,-9830,0
-6160,7472,-1312,58069,-9830,0
-6704,7168,-480,59216,-9830,0
-7168,6784,384,60363,-9830,0
-7568,6320,1248,61511,-9830,0
-7872,5776,2096,62658,-9830,0
-8096,5152,2944,63805,-9830,0
-8240,4464,3776,64953,-9830,0
-8272,3712,4560,564,-9830,0
-8208,2912,5296,1711,-9830,0
-8048,2064,5984,2859,-9830,0
-7792,1184,6608,4006,-9830,0
-7440,288,7168,5153,-9830,0
-7008,-640,7632,6301,-9830,0
-6480,-1552,8016,7448,-9830,0
-5872,-2448,8320,8595,-9830,0
-5184,-3344,8512,9743,-9830,0
-4416,-4192,8624,10890,-9830,0
-3616,-5008,8608,12037,-9830,0
-2752,-5760,8512,13185,-9830,0
-1840,-6464,8304,14332,-9830,0
-912,-7088,7984,15479,-9830,0
48,-7616,7584,16627,-9830,0
1008,-8080,7072,17774,-9830,0
1952,-8448,6480,18921,-9830,0
2896,-8704,5808,20069,-9830,0
3792,-8864,5072,21216,-9830,0
4672,-8912,4256,22363,-9830,0
5488,-8864,3376,23511,-9830,0
6256,-8704,2464,24658,-9830,0
6928,-8432,1504,25806,-9830,0
