[{"sku":"S0","price":{"$slot":0},"note":"line 0 of the order for the north depot"},{"sku":"S1","price":{"$slot":0},"note":"line 1 of the order for the north depot"},{"sku":"S2","price":{"$slot":0},"note":"line 2 of the order for the north depot"},{"sku":"S3","price":{"$slot":0},"note":"line 3 of the order for the north depot"},{"sku":"S4","price":{"$slot":0},"note":"line 4 of the order for the north depot"}]
[{"sku":"S5","price":{"$slot":0},"note":"line 5 of the order for the north depot"},{"sku":"S6","price":{"$slot":0},"note":"line 6 of the order for the north depot"},{"sku":"S7","price":{"$slot":0},"note":"line 7 of the order for the north depot"},{"sku":"S8","price":{"$slot":0},"note":"line 8 of the order for the north depot"},{"sku":"S9","price":{"$slot":0},"note":"line 9 of the order for the north depot"}]
[{"sku":"S10","price":{"$slot":0},"note":"line 10 of the order for the north depot"},{"sku":"S11","price":{"$slot":0},"note":"line 11 of the order for the north depot"},{"sku":"S12","price":{"$slot":0},"note":"line 12 of the order for the north depot"},{"sku":"S13","price":{"$slot":0},"note":"line 13 of the order for the north depot"}]
["EUR",10,11,12,13,14,15,16,17,18,19,20,21,22,23]
{"$groups":{"0":"bfae1dbfc810348772d346cc8456603b21d24c0a13edb1d07fb45a5cf2a159d8"},"in":{"status":"open","currency":{"$slot":0},"lines":[{"$range":"8181b411f2d89b35cae27564a6dc2e96569972a6b653d05011293856e45c30b4","count":5,"slots":{"0":5}},{"$range":"dd7f1d55c84b37fa040fc4d93718858a39d78187e5bc3bc2d835a228075fb5bd","count":5,"slots":{"0":5}},{"$range":"2b04868a1ea7d662608280ea8785937bc1f024e7b90e697de623b4906c7b8b95","count":4,"slots":{"0":4}}]}}
{"$groups":{},"hints":"ee460015a7e3ece726272121ca2376d7","in":{"$link":"6c943c468f690c9024dc3298089ce15a77fb4a17c4631faad15413d167f5aa70"}}
