["S0","S7","S14","S21","S28","S5","S12","S19","S26","S3","S10","S17","S24","S1","S8","S15","S22","S29","S6","S13","S20","S27","S4","S11","S18","S25","S2","S9","S16","S23"]
[["S0",{"price":{"$slot":0},"parts":{"$slot":1},"note":"line 0 of the order"}],["S1",{"price":{"$slot":0},"parts":{"$slot":1},"note":"line 13 of the order"}],["S10",{"price":{"$slot":0},"parts":{"$slot":1},"note":"line 10 of the order"}],["S11",{"price":{"$slot":0},"parts":{"$slot":1},"note":"line 23 of the order"}]]
[["S12",{"price":{"$slot":0},"parts":{"$slot":1},"note":"line 6 of the order"}],["S13",{"price":{"$slot":0},"parts":{"$slot":1},"note":"line 19 of the order"}],["S14",{"price":{"$slot":0},"parts":{"$slot":1},"note":"line 2 of the order"}],["S15",{"price":{"$slot":0},"parts":{"$slot":1},"note":"line 15 of the order"}],["S16",{"price":{"$slot":0},"parts":{"$slot":1},"note":"line 28 of the order"}]]
[["S17",{"price":{"$slot":0},"parts":{"$slot":1},"note":"line 11 of the order"}],["S18",{"price":{"$slot":0},"parts":{"$slot":1},"note":"line 24 of the order"}],["S19",{"price":{"$slot":0},"parts":{"$slot":1},"note":"line 7 of the order"}]]
[["S2",{"price":{"$slot":0},"parts":{"$slot":1},"note":"line 26 of the order"}],["S20",{"price":{"$slot":0},"parts":{"$slot":1},"note":"line 20 of the order"}],["S21",{"price":{"$slot":0},"parts":{"$slot":1},"note":"line 3 of the order"}],["S22",{"price":{"$slot":0},"parts":{"$slot":1},"note":"line 16 of the order"}]]
[["S23",{"price":{"$slot":0},"parts":{"$slot":1},"note":"line 29 of the order"}],["S24",{"price":{"$slot":0},"parts":{"$slot":1},"note":"line 12 of the order"}],["S25",{"price":{"$slot":0},"parts":{"$slot":1},"note":"line 25 of the order"}]]
[["S26",{"price":{"$slot":0},"parts":{"$slot":1},"note":"line 8 of the order"}],["S27",{"price":{"$slot":0},"parts":{"$slot":1},"note":"line 21 of the order"}],["S28",{"price":{"$slot":0},"parts":{"$slot":1},"note":"line 4 of the order"}],["S29",{"price":{"$slot":0},"parts":{"$slot":1},"note":"line 17 of the order"}],["S3",{"price":{"$slot":0},"parts":{"$slot":1},"note":"line 9 of the order"}]]
[["S4",{"price":{"$slot":0},"parts":{"$slot":1},"note":"line 22 of the order"}],["S5",{"price":{"$slot":0},"parts":{"$slot":1},"note":"line 5 of the order"}],["S6",{"price":{"$slot":0},"parts":{"$slot":1},"note":"line 18 of the order"}],["S7",{"price":{"$slot":0},"parts":{"$slot":1},"note":"line 1 of the order"}],["S8",{"price":{"$slot":0},"parts":{"$slot":1},"note":"line 14 of the order"}],["S9",{"price":{"$slot":0},"parts":{"$slot":1},"note":"line 27 of the order"}]]
[{"$range":"19840bab4345b635ca6b0bd7ced4066091431ccfe858d09a6e43ca06cce18502","count":4,"from":"S","slots":{"0":4,"1":4}},{"$range":"ba2dcbf38b8c0dd340486534fb00e50e732f3fcf6c6a4631937f86bcc31d5535","count":5,"from":"S12","slots":{"0":5,"1":5}},{"$range":"4b4bf26de2cec27530716b9506118b182e5298f6419bc3241a451a205fe8634c","count":3,"from":"S17","slots":{"0":3,"1":3}}]
[{"$range":"fd26c9996d19c87ca6107f4bb13e45fbfcc386f7af9e3178d37676a4e9b2d9e6","count":4,"from":"S2","slots":{"0":4,"1":4}},{"$range":"e658f6bd12a98907363daec18971947e863f8d93c3a6c3b1932cbde08bdb3982","count":3,"from":"S23","slots":{"0":3,"1":3}},{"$range":"d196117ccad06fc9fded1ce56bccc6ad1d9be9c9c6c34b85f45bf2b55473e726","count":5,"from":"S26","slots":{"0":5,"1":5}},{"$range":"5415af126acf9fd966b6cc96e712741a74a72e730960e81340741595f5bc1c60","count":6,"from":"S4","slots":{"0":6,"1":6}}]
[100,113,110,123,106,119,102,115,128,111,124,107,126,120,103,116,129,112,125,108,121,104,117,109,122,105,118,101,114,127,"EUR"]
[[],[13],[10],[23,23],[],[19],[2,2],[],[28],[11,11],[],[7],[26,26],[20,20],[],[16],[29,29],[],[25],[8,8],[],[4],[17,17],[],[22],[5,5],[],[1],[14,14],[],"kg"]
{"lines":{"$object":[{"$range":"ddc699331413c00ecfee31737b794a0f4e6d61b81eb63d5b8cd6be1f6a77d769","count":12,"from":"S","slots":{"0":12,"1":12}},{"$range":"c0f02ce9ececd1befbf2a49c6d37b7d0ab9f133706b4c404ce731f855fa942e9","count":18,"from":"S2","slots":{"0":18,"1":18}}],"order":{"$link":"9ef8ae4e7159888be610bcf43d2b2566d567de9a4d76f19c77fa257bf4fb1687"}},"currency":{"$slot":0},"$$unit":{"$slot":1}}
{"$groups":{"0":"f3ef1bfd12bc726f421b2960f8ae607aa7c61552c3cdb8aa7f60a3c23ac2adf5","1":"8e3a8c2d76ebfd06d12292bd8966e20ee8f0ff80abc680637515a76fe75320cb"},"in":{"$link":"9ae7a8452eb6ebf182fb10b41fdab3db52f356d7495e4ac71a80f0984d9c118e","slots":{"0":31,"1":31}}}
