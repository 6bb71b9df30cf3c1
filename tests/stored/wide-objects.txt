"vvvvvvvvvvvvvvvvvvvvvvvvvvvvvvvvvvvvvvvvvvvvvvvvvvvvvvvvvvvvvvvvvvvvvvvvvvvvvvvvvvvvvvvvvvvvvvvvvvvvvvvvvvvvvvvvvvvvvvvvvvvvvvvvvvvvvvvvvvvvvvvvvvvvvvvvvvvvvvvvvvvvvvvvvvvvvvvvvvvvvvvvvvvvvvvvvvvvvvvvvvvvvvvvvvvvvvvvvvvvvvvvvvvvvvvvvvvvvvvvvvvvvvvvvvvvvvvvvvvvvvvvvvvvvvvvvvvvvvvvvvvvvvvvvvvvvvvvvvvvvvvvvvvvvvvvvvvvvvvvvvvvvvvvvvvvvvvvvvvvvvvvvvvvvvvvvvvvvvvvvvvvvvvvvvvvvvvvvvvvvvvvvvvvvv"
["name 0","name 37","name 74","","$link","$$","a/b","~","é","name 111","name 28","name 65","name 102","name 19","name 56","name 93","name 10","name 47","name 84","name 1","name 38","name 75","name 112"]
["name 29","name 66","name 103","name 20","name 57","name 94","name 11","name 48","name 85","name 2","name 39","name 76","name 113","name 30","name 67","name 104","name 21","name 58","name 95","name 12","name 49","name 86","name 3","name 40"]
["name 77","name 114","name 31","name 68","name 105","name 22","name 59","name 96","name 13","name 50","name 87","name 4","name 41","name 78","name 115","name 32","name 69","name 106","name 23","name 60","name 97","name 14","name 51","name 88","name 5","name 42","name 79","name 116","name 33","name 70","name 107","name 24","name 61","name 98"]
["name 15","name 52","name 89","name 6","name 43","name 80","name 117","name 34","name 71","name 108","name 25","name 62","name 99","name 16","name 53","name 90","name 7","name 44","name 81","name 118","name 35","name 72","name 109","name 26","name 63","name 100","name 17","name 54","name 91","name 8"]
["name 45","name 82","name 119","name 36","name 73","name 110","name 27","name 64","name 101","name 18","name 55","name 92","name 9","name 46","name 83"]
[{"$range":"f28673c768bb692ce18ab458ac2c5b5ea8f0878fd4d723398bb9fed801255816","count":23},{"$range":"abf85e1ea2742b694302c37e0a52f172760e6d4700a4ff8e9d81df54fe1c9ed0","count":24}]
[{"$range":"ed630e37b6bb0a4251c6dd7c08cd2fe63e1923e336d3d48297831e99e6b1b7dd","count":34},{"$range":"32875ffd523172b79ad0959dbaaa0aff8f18e9e40a8711a44cb4dcf3b3dd314b","count":30},{"$range":"2505d462117bce48e5ba24ea0c218b499da356db09997d5d646468f9b5b0a16b","count":15}]
[{"$range":"e0ff25b50f4dc52a180d89ed7c030e717e78b554e694c0df60371a98631fc051","count":47},{"$range":"1dbb8b51ee99cd6df448ec4c2c506e1f4906a11bc4da7728e3c46a8e05d86c95","count":79}]
[["",3],["$$",5],["$link",4],["a/b",6],["name 0",0],["name 1",19],["name 10",16],["name 100",106],["name 101",119],["name 102",12],["name 103",25],["name 104",38],["name 105",51],["name 106",64],["name 107",77],["name 108",90],["name 109",103],["name 11",29],["name 110",116],["name 111",9],["name 112",22],["name 113",35],["name 114",48],["name 115",61]]
[["name 116",74],["name 117",87],["name 118",100],["name 119",113],["name 12",42],["name 13",55],["name 14",68],["name 15",81],["name 16",94],["name 17",107],["name 18",120],["name 19",13],["name 2",32],["name 20",26],["name 21",39],["name 22",52],["name 23",65],["name 24",78]]
[["name 25",91],["name 26",104],["name 27",117],["name 28",10],["name 29",23],["name 3",45],["name 30",36],["name 31",49],["name 32",62],["name 33",75],["name 34",88],["name 35",101],["name 36",114],["name 37",1],["name 38",20],["name 39",33],["name 4",58],["name 40",46],["name 41",59],["name 42",72],["name 43",85],["name 44",98],["name 45",111],["name 46",124],["name 47",17]]
[["name 48",30],["name 49",43],["name 5",71],["name 50",{"$link":"561d73cc15b956d27cc114d5b515c258da956d59e005e4a69739a5d3ec722837"}],["name 51",69],["name 52",82],["name 53",95],["name 54",108],["name 55",121]]
[["name 56",14],["name 57",27],["name 58",40],["name 59",53],["name 6",84],["name 60",66],["name 61",79],["name 62",92],["name 63",105],["name 64",118],["name 65",11],["name 66",24],["name 67",37],["name 68",50],["name 69",63],["name 7",97],["name 70",76],["name 71",89],["name 72",102],["name 73",115],["name 74",2],["name 75",21],["name 76",34],["name 77",47]]
[["name 78",60],["name 79",73],["name 8",110],["name 80",86],["name 81",99],["name 82",112],["name 83",125],["name 84",18],["name 85",31],["name 86",44],["name 87",57],["name 88",70],["name 89",83],["name 9",123],["name 90",96],["name 91",109],["name 92",122],["name 93",15],["name 94",28],["name 95",41],["name 96",54],["name 97",67],["name 98",80],["name 99",93],["~",7],["é",8]]
[{"$range":"1753073929515d29dc7df507907ef5c2dc3918ff4668df79d58853ccc490d3dd","count":24,"from":""},{"$range":"6d37260177279786f3bbde2f187fcd6cb808e70ce5e0ce2af2662831ba1cd649","count":18,"from":"name 116"}]
[{"$range":"f6452e34878b9c89f7530e0c0f86ccea89cf81a77b6c180a35799458c77e90b6","count":25,"from":"name 25"},{"$range":"d7a233bfbe43cf7569dab940580e16f78319d5aafc462b36da0eeec807383fd7","count":9,"from":"name 48"},{"$range":"8abe2ece410f898201766714bd968fc467cc76d717aa15cce61317a99d2f5471","count":24,"from":"name 56"}]
[{"$range":"460cac166a8b6ba467caf94d6b7511f03cee623920d973b77f2bdac9452dbf5b","count":42,"from":""},{"$range":"02c347216818012369154b1ab2196a83f92be188b56de315c781c1632bc58c91","count":58,"from":"name 25"},{"$range":"3e3e08835eab94d7d133fc9cc8559d0c829d16396a270f9ab05c6888c6040c97","count":26,"from":"name 78"}]
[["https://example.org/00",null],["https://example.org/01",true],["https://example.org/02",1.50],["https://example.org/03",-0],["https://example.org/04",1e999],["https://example.org/05",null],["https://example.org/06",true],["https://example.org/07",1.50]]
[["https://example.org/08",-0],["https://example.org/09",1e999],["https://example.org/10",null],["https://example.org/11",true],["https://example.org/12",1.50],["https://example.org/13",-0],["https://example.org/14",1e999],["https://example.org/15",null]]
[["https://example.org/16",true],["https://example.org/17",1.50],["https://example.org/18",-0],["https://example.org/19",1e999],["https://example.org/20",null],["https://example.org/21",true],["https://example.org/22",1.50],["https://example.org/23",-0],["https://example.org/24",1e999],["https://example.org/25",null],["https://example.org/26",true],["https://example.org/27",1.50]]
[["https://example.org/28",-0],["https://example.org/29",1e999],["https://example.org/30",null],["https://example.org/31",true],["https://example.org/32",1.50],["https://example.org/33",-0],["https://example.org/34",1e999],["https://example.org/35",null],["https://example.org/36",true],["https://example.org/37",1.50],["https://example.org/38",-0],["https://example.org/39",1e999]]
[{"$range":"9c00962a7d63bca1550cfa858583f428fd659a59bf10cc53d8a1bed3b0e2db5b","count":8,"from":"h"},{"$range":"855db54a2299b418f3752e91b21be88983c34427e1275d0bd17270797b3293b4","count":8,"from":"https://example.org/08"}]
[{"$range":"4792e2bcda3b1077ca7282ed37d2514572b5ae1d8a7796a59ff84392bf3d1fa4","count":12,"from":"https://example.org/16"},{"$range":"a1890211fadcdb258948f4cc7ea4dd1de7bedf1d10a2e5216da7fe6a66632ec1","count":12,"from":"https://example.org/28"}]
{"$object":[{"$range":"a255c948f998efcd52729c70db9b4d7aef29132087f98f598a69e572063fca35","count":16,"from":"h"},{"$range":"d672d8e366df0a9a2f9c6e72d6547e746c7b15d54c2114ee66ebe6f5b8077378","count":24,"from":"https://example.org/16"}]}
{"unsorted":{"$object":[{"$range":"ef5c86e94e7f5a6ad042416254e2b8d664cb4533bc310636ff1e69b6c342b5a6","count":126,"from":""}],"order":{"$link":"c8a5188114d4a12faa312b4cca804cd46ec4f4ee49f1d76c213dc78bff90959f"}},"sorted":{"$link":"11d76db6b3b13e45b2f7a143ea512ab9aaa1cb7c9d4746ec1617dbcc43238471"},"$$range":{"$$text":[]}}
