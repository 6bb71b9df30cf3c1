["kkkkkkkkkkkkkkkkkkkkkkkkkkkkkkkkkkkkkkkkkkkkkkkkkkkkkkkkkkkkkkkkkkkkkkkkkkkkkkkkkkkkkkkkkkkkkkkkkkkkkkkkkkkkkkkkkkkkkkkkkkkkkkkkkkkkkkkkkkkkkkkkkkkkkkkkkkkkkkkkkkkkkkkkkkkkkkkkkkkkkkkkkkkkkkkkkkkkkkkkkkkkkkkkkkkkkkkkkkkkkkkkkkkkkkkkkkkkkkkkkkkkkkkkkk","llllllllllllllllllllllllllllllllllllllllllllllllllllllllllllllllllllllllllllllllllllllllllllllllllllllllllllllllllllllllllllllllllllllllllllllllllllllllllllllllllllllllllllllllllllllllllllllllllllllll"]
[{"price":{"$slot":0},"tax":{"$slot":1},"note":"line 0 of order 1"},{"price":{"$slot":0},"tax":{"$slot":1},"note":"line 1 of order 1"},{"price":{"$slot":0},"tax":{"$slot":1},"note":"line 2 of order 1"},{"price":{"$slot":0},"tax":{"$slot":1},"note":"line 3 of order 1"},{"price":{"$slot":0},"tax":{"$slot":1},"note":"line 4 of order 1"},{"price":{"$slot":0},"tax":{"$slot":1},"note":"line 5 of order 1"},{"price":{"$slot":0},"tax":{"$slot":1},"note":"line 6 of order 1"}]
[{"price":{"$slot":0},"tax":{"$slot":1},"note":"line 7 of order 1"},{"price":{"$slot":0},"tax":{"$slot":1},"note":"line 8 of order 1"},{"price":{"$slot":0},"tax":{"$slot":1},"note":"line 9 of order 1"},{"price":{"$slot":0},"tax":{"$slot":1},"note":"line 10 of order 1"},{"price":{"$slot":0},"tax":{"$slot":1},"note":"line 11 of order 1"},{"price":{"$slot":0},"tax":{"$slot":1},"note":"line 12 of order 1"},{"price":{"$slot":0},"tax":{"$slot":1},"note":"line 13 of order 1"}]
[{"price":{"$slot":0},"tax":{"$slot":1},"note":"line 14 of order 1"},{"price":{"$slot":0},"tax":{"$slot":1},"note":"line 15 of order 1"},{"price":{"$slot":0},"tax":{"$slot":1},"note":"line 16 of order 1"},{"price":{"$slot":0},"tax":{"$slot":1},"note":"line 17 of order 1"},{"price":{"$slot":0},"tax":{"$slot":1},"note":"line 18 of order 1"}]
[{"price":{"$slot":0},"tax":{"$slot":1},"note":"line 19 of order 1"},{"price":{"$slot":0},"tax":{"$slot":1},"note":"line 20 of order 1"},{"price":{"$slot":0},"tax":{"$slot":1},"note":"line 21 of order 1"},{"price":{"$slot":0},"tax":{"$slot":1},"note":"line 22 of order 1"},{"price":{"$slot":0},"tax":{"$slot":1},"note":"line 23 of order 1"}]
["EUR",1000,1001,1002,1003,1004,1005,1006,1007,1008,1009,1010,1011,1012,1013,1014,1015,1016,1017,1018,1019,1020,1021,1022,1023]
{"currency":{"$slot":0},"lines":[{"$range":"110f0195d1517c38c1e15cd60c0abdd627a4985fbb46c84d638f32f3d4775dc7","count":7,"slots":{"0":7,"1":7}},{"$range":"ba6cceeaad163dcb3eae54778a3f15b33777fe8630e21d3cdad46d82056a4eea","count":7,"slots":{"0":7,"1":7}},{"$range":"fb988eb95d5eb8f1ae6f5a7ae664cce3621abbec77dc1e639f844890a38a5a6c","count":5,"slots":{"0":5,"1":5}},{"$range":"98df71afa7f2a897737a41d42d6c024017791f6dfb6f393887e938f5d2869e13","count":5,"slots":{"0":5,"1":5}}]}
[{"price":{"$slot":0},"tax":{"$slot":1},"note":"line 0 of order 3"},{"price":{"$slot":0},"tax":{"$slot":1},"note":"line 1 of order 3"},{"price":{"$slot":0},"tax":{"$slot":1},"note":"line 2 of order 3"},{"price":{"$slot":0},"tax":{"$slot":1},"note":"line 3 of order 3"},{"price":{"$slot":0},"tax":{"$slot":1},"note":"line 4 of order 3"},{"price":{"$slot":0},"tax":{"$slot":1},"note":"line 5 of order 3"}]
[{"price":{"$slot":0},"tax":{"$slot":1},"note":"line 6 of order 3"},{"price":{"$slot":0},"tax":{"$slot":1},"note":"line 7 of order 3"},{"price":{"$slot":0},"tax":{"$slot":1},"note":"line 8 of order 3"},{"price":{"$slot":0},"tax":{"$slot":1},"note":"line 9 of order 3"},{"price":{"$slot":0},"tax":{"$slot":1},"note":"line 10 of order 3"},{"price":{"$slot":0},"tax":{"$slot":1},"note":"line 11 of order 3"}]
["USD",3000,3001,3002,3003,3004,3005,3006,3007,3008,3009,3010,3011]
[{"$groups":{"0":"a765d82b8ed77d7abdc48550cac5fafae277ffd5d79533d90a1131ffd5f531a9"},"in":{"$link":"1962ad1877d299d0b516c4e40cf87ec6588576a20c8081bc337f4d86bc1ca9e8","slots":{"0":25,"1":24}}},{"currency":"GBP","lines":[{"price":2000,"tax":{"$slot":1},"note":"line 0 of order 2"}]}]
[{"$groups":{"0":"fa1aa39a0eaab99dfed93d93aef94b0812e63cca5ac6f98f1ed58343080da8bc"},"in":{"currency":{"$slot":0},"lines":[{"$range":"e7893a39fd68c9c5f334f96a38f52b4b27abb1fda1da342f88fac2d612b56d9d","count":6,"slots":{"0":6,"1":6}},{"$range":"53604ada1522a02ac071f158228bf290395835ccbfbb02fdbba73cd2713d340a","count":6,"slots":{"0":6,"1":6}}]}}]
{"lock":{"$link":"b0a77a912228f7039b6a04b41935da220d74308bfe9f20d2548251e1dc62686b","item":1},"paint":"pppppppppppppppppppppppppppppppppppppppppppppppppppppppppppppppppppppppppppppppppppppppppppppppppppppppppppppppppppppppppppppppppppppppppppppppppppppppppppppppppppppppppppppppppppppppppppppppppppppppppppppppppppppppppppppppppppppppppppppppppppppppppppppppppppp"}
[2027,{"rate":0},{"rate":1},{"rate":2},{"rate":3},{"rate":4},{"rate":5},{"rate":6},{"rate":7},{"rate":8},{"rate":9},{"rate":10},{"rate":11},{"rate":12},{"rate":13},{"rate":14},{"rate":15},{"rate":16},{"rate":17},{"rate":18},{"rate":19},{"rate":20},{"rate":21},{"rate":22},{"rate":23},{"rate":0},{"rate":0},{"rate":1},{"rate":2},{"rate":3},{"rate":4},{"rate":5},{"rate":6},{"rate":7},{"rate":8},{"rate":9},{"rate":10},{"rate":11}]
{"year":{"$slot":1},"orders":[{"$range":"eb53391964069ded7e746db346e5ecfe7eecce212025c1b7a2d7d7aafd42debf","count":2,"slots":{"1":25}},{"$range":"bc1bd4b5f6205dbc49b351c421b11c0bd004f6a0e30ac012d1f88c7aff48bc50","count":1,"slots":{"1":12}}],"key":{"$link":"b0a77a912228f7039b6a04b41935da220d74308bfe9f20d2548251e1dc62686b","item":0},"door":{"$link":"0b6ece97c07067bd3bd58b225e871d580c45a755c461e3ae518ce62a39fc590c"}}
{"$groups":{"1":"b3668b6a4f6637391ae8190b0cf7f6d0086d1cd2c221a5eb95bd31fa2552eaec"},"in":{"$link":"5b35be4cb82623661a0ac15d5706f2090022e60fed3044d42a4fe4b8a9dadc7b","slots":{"1":38}}}
