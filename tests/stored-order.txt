["EUR",100,101,102,103,104,105,106,107,108,109,110,111,112,113,114,115,116,117,118,119,120,121,122,123,124,125,126,127,128,129]
[{"sku":"S0","price":{"$link":"f52aca97ab6bef3fd1f97434dd5ff41ce1e79722cb2f75e92a7b145135559848","item":1},"note":"line 0 of the order, packed at the north depot"}]
[{"sku":"S1","price":{"$link":"f52aca97ab6bef3fd1f97434dd5ff41ce1e79722cb2f75e92a7b145135559848","item":2},"note":"line 1 of the order, packed at the north depot"}]
[{"sku":"S2","price":{"$link":"f52aca97ab6bef3fd1f97434dd5ff41ce1e79722cb2f75e92a7b145135559848","item":3},"note":"line 2 of the order, packed at the north depot"},{"sku":"S3","price":{"$link":"f52aca97ab6bef3fd1f97434dd5ff41ce1e79722cb2f75e92a7b145135559848","item":4},"note":"line 3 of the order, packed at the north depot"},{"sku":"S4","price":{"$link":"f52aca97ab6bef3fd1f97434dd5ff41ce1e79722cb2f75e92a7b145135559848","item":5},"note":"line 4 of the order, packed at the north depot"}]
[{"sku":"S5","price":{"$link":"f52aca97ab6bef3fd1f97434dd5ff41ce1e79722cb2f75e92a7b145135559848","item":6},"note":"line 5 of the order, packed at the north depot"}]
[{"sku":"S6","price":{"$link":"f52aca97ab6bef3fd1f97434dd5ff41ce1e79722cb2f75e92a7b145135559848","item":7},"note":"line 6 of the order, packed at the north depot"},{"sku":"S7","price":{"$link":"f52aca97ab6bef3fd1f97434dd5ff41ce1e79722cb2f75e92a7b145135559848","item":8},"note":"line 7 of the order, packed at the north depot"},{"sku":"S8","price":{"$link":"f52aca97ab6bef3fd1f97434dd5ff41ce1e79722cb2f75e92a7b145135559848","item":9},"note":"line 8 of the order, packed at the north depot"}]
[{"sku":"S9","price":{"$link":"f52aca97ab6bef3fd1f97434dd5ff41ce1e79722cb2f75e92a7b145135559848","item":10},"note":"line 9 of the order, packed at the north depot"},{"sku":"S10","price":{"$link":"f52aca97ab6bef3fd1f97434dd5ff41ce1e79722cb2f75e92a7b145135559848","item":11},"note":"line 10 of the order, packed at the north depot"},{"sku":"S11","price":{"$link":"f52aca97ab6bef3fd1f97434dd5ff41ce1e79722cb2f75e92a7b145135559848","item":12},"note":"line 11 of the order, packed at the north depot"}]
[{"sku":"S12","price":{"$link":"f52aca97ab6bef3fd1f97434dd5ff41ce1e79722cb2f75e92a7b145135559848","item":13},"note":"line 12 of the order, packed at the north depot"}]
[{"sku":"S13","price":{"$link":"f52aca97ab6bef3fd1f97434dd5ff41ce1e79722cb2f75e92a7b145135559848","item":14},"note":"line 13 of the order, packed at the north depot"}]
[{"sku":"S14","price":{"$link":"f52aca97ab6bef3fd1f97434dd5ff41ce1e79722cb2f75e92a7b145135559848","item":15},"note":"line 14 of the order, packed at the north depot"},{"sku":"S15","price":{"$link":"f52aca97ab6bef3fd1f97434dd5ff41ce1e79722cb2f75e92a7b145135559848","item":16},"note":"line 15 of the order, packed at the north depot"},{"sku":"S16","price":{"$link":"f52aca97ab6bef3fd1f97434dd5ff41ce1e79722cb2f75e92a7b145135559848","item":17},"note":"line 16 of the order, packed at the north depot"}]
[{"sku":"S17","price":{"$link":"f52aca97ab6bef3fd1f97434dd5ff41ce1e79722cb2f75e92a7b145135559848","item":18},"note":"line 17 of the order, packed at the north depot"},{"sku":"S18","price":{"$link":"f52aca97ab6bef3fd1f97434dd5ff41ce1e79722cb2f75e92a7b145135559848","item":19},"note":"line 18 of the order, packed at the north depot"},{"sku":"S19","price":{"$link":"f52aca97ab6bef3fd1f97434dd5ff41ce1e79722cb2f75e92a7b145135559848","item":20},"note":"line 19 of the order, packed at the north depot"}]
[{"sku":"S20","price":{"$link":"f52aca97ab6bef3fd1f97434dd5ff41ce1e79722cb2f75e92a7b145135559848","item":21},"note":"line 20 of the order, packed at the north depot"},{"sku":"S21","price":{"$link":"f52aca97ab6bef3fd1f97434dd5ff41ce1e79722cb2f75e92a7b145135559848","item":22},"note":"line 21 of the order, packed at the north depot"},{"sku":"S22","price":{"$link":"f52aca97ab6bef3fd1f97434dd5ff41ce1e79722cb2f75e92a7b145135559848","item":23},"note":"line 22 of the order, packed at the north depot"}]
[{"sku":"S23","price":{"$link":"f52aca97ab6bef3fd1f97434dd5ff41ce1e79722cb2f75e92a7b145135559848","item":24},"note":"line 23 of the order, packed at the north depot"}]
[{"sku":"S24","price":{"$link":"f52aca97ab6bef3fd1f97434dd5ff41ce1e79722cb2f75e92a7b145135559848","item":25},"note":"line 24 of the order, packed at the north depot"}]
[{"sku":"S25","price":{"$link":"f52aca97ab6bef3fd1f97434dd5ff41ce1e79722cb2f75e92a7b145135559848","item":26},"note":"line 25 of the order, packed at the north depot"},{"sku":"S26","price":{"$link":"f52aca97ab6bef3fd1f97434dd5ff41ce1e79722cb2f75e92a7b145135559848","item":27},"note":"line 26 of the order, packed at the north depot"}]
[{"sku":"S27","price":{"$link":"f52aca97ab6bef3fd1f97434dd5ff41ce1e79722cb2f75e92a7b145135559848","item":28},"note":"line 27 of the order, packed at the north depot"},{"sku":"S28","price":{"$link":"f52aca97ab6bef3fd1f97434dd5ff41ce1e79722cb2f75e92a7b145135559848","item":29},"note":"line 28 of the order, packed at the north depot"},{"sku":"S29","price":{"$link":"f52aca97ab6bef3fd1f97434dd5ff41ce1e79722cb2f75e92a7b145135559848","item":30},"note":"line 29 of the order, packed at the north depot"}]
[{"$range":"50d643c1320c8cb6c692672f43e62fb3c17977e450cfdd6e7e2caf17c9534aaf","count":1},{"$range":"81cd71daba52bbc98ab57deba51b543affefbecd5ca8e9ee305e31ddd56a9207","count":1},{"$range":"9fb2bda7fac674fe8475aabf26f523a3ed39e90ccff7f6e2954e781639bc1324","count":3},{"$range":"35a1031e71f7156b70f6ce617693decef81e2a05657633a66d95057dcd536514","count":1},{"$range":"c2d18320fa877e7a088304dab0e7160bc480698d964cd92c45ebc3a6f50eaf75","count":3}]
[{"$range":"6f0f428872212a3cc8181b71092ee8b2e0104543f9d894f88c1b9508afc95cbf","count":3},{"$range":"1b05321f99f221009934fe3d779ec5d08f216a09e3519fda7cda6d2a88779d08","count":1}]
[{"$range":"81c4b03f71d14e8ecc1ada7d6c9c339463fcdcb7f90398e06b4c9eb7f05b0395","count":1},{"$range":"3b365155a127f8012ade7ad11cadca4c952f4ee2cbdb179d94e395d6f05b8420","count":3}]
[{"$range":"3b1411a408cc12697229494757c53cac3c576d3dbeefbbf3c44dde73cfd6ddf6","count":3},{"$range":"d724ab4a8cbd9f549e3657129193f529efd2a3f5723d08afa4403e745999c6ab","count":3}]
[{"$range":"baf5e1d6dbf80ccdcdc41878730ab50be732fd9e0d1327f83686e012af88e1b8","count":1},{"$range":"112d838a3d3ee328faa79da3fcffd9e9c21152c73c6287efe4adda2cf9df810a","count":1},{"$range":"c5a12abf4b92618c9c0f7ab4f00d1e1e2053efa5da931900cf88282356e3d27d","count":2},{"$range":"e7e15c5859221b7fa82153a3f2f780a8a7d5f3a7c3b27d90ae6ac7cc89d6db3f","count":3}]
[{"$range":"822037928a0961e88103af0068b8d10ed648f3361d14fb4862f55bbff333ee86","count":9},{"$range":"067b736c9bafc8cafdd1d10806c97cd397fda9b8586c977e9a1e9d4f9c1237a3","count":4},{"$range":"a4a123c121f24175c5114eed6deed895067ba96f110c62e38512d3d4f3f263ec","count":4},{"$range":"7e10749f52ca973a1ffa8afa1b11a251a175447f3678b218e5aa82304e373caf","count":6},{"$range":"58530862d8ce5ed3f9678d64a9dcef6838d26d975b9ea522df278c097a36b03a","count":7}]
{"currency":{"$link":"f52aca97ab6bef3fd1f97434dd5ff41ce1e79722cb2f75e92a7b145135559848","item":0},"lines":{"$link":"7f3f903579d729e3c411e6df6551db0855ac5f469c64381cda6e4dba6e6e2b2e"}}
