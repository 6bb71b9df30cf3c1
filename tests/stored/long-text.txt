["0é\"\\\n\u0001😀 1é\"\\\n\u0001😀 2é\"\\\n\u0001😀 3é\"\\\n\u0001😀 4é\"\\\n\u0001😀 5é\"\\\n\u0001😀 6é\"\\\n\u0001😀 7é\"\\\n\u0001😀 8é\"\\\n\u0001😀 9é\"\\\n\u0001😀 10é\"\\\n\u0001😀 11é\"\\\n\u0001😀 12é\"\\\n\u0001😀 13é\"\\\n\u0001😀 14é\"\\\n\u0001😀 15é\"\\\n\u0001😀 16é\"\\\n\u0001😀 17é\"\\\n\u0001😀 18é\"\\\n\u0001😀 "]
["19é\"\\\n\u0001😀 20é\"\\\n\u0001😀 21é\"\\\n\u0001😀 22é\"\\\n\u0001😀 23é\"\\\n\u0001😀 24é\"\\\n\u0001😀 25é\"\\\n\u0001😀 26é\"\\\n\u0001😀 27é\"\\\n\u0001😀 28é\"\\\n\u0001😀 29é\"\\\n\u0001😀 30é\"\\\n\u0001😀 31é\"\\\n\u0001😀 32é\"\\\n\u0001😀 33é\""]
["\\\n\u0001😀 34é\"\\\n\u0001😀 35é\"\\\n\u0001😀 36é\"\\\n\u0001😀 37é\"\\\n\u0001😀 38é\"\\\n\u0001😀 39é\"\\\n\u0001😀 40é\"\\\n\u0001😀 41é\"\\\n\u0001😀 42é\"\\\n\u0001😀 43é\"\\\n\u0001😀 44é\"\\\n\u0001😀 45é\"\\\n\u0001😀 4"]
["6é\"\\\n\u0001😀 47é\"\\\n\u0001😀 48é\"\\\n\u0001😀 49é\"\\\n\u0001😀 50é\"\\\n\u0001😀 51é\"\\\n\u0001😀 52é\"\\\n\u0001😀 53é\"\\\n\u0001😀 54é\"\\\n\u0001😀 55é\"\\\n\u0001😀 56é\"\\\n\u0001😀 57é\"\\\n\u0001😀 58é\"\\\n\u0001😀 59é\"\\\n\u0001😀 60é\""]
["\\\n\u0001😀 61é\"\\\n\u0001😀 62é\"\\\n\u0001😀 63é\"\\\n\u0001😀 64é\"\\\n\u0001😀 65é\"\\\n\u0001😀 66é\"\\\n\u0001😀 67é\"\\\n\u0001😀 68é\"\\\n\u0001😀 69é\"\\\n\u0001😀 70é\"\\\n\u0001😀 71é\"\\\n\u0001😀 72é\"\\\n\u0001😀 73é\"\\\n\u0001😀 74é"]
["\"\\\n\u0001😀 75é\"\\\n\u0001😀 76é\"\\\n\u0001😀 77é\"\\\n\u0001😀 78é\"\\\n\u0001😀 79é\"\\\n\u0001😀 80é\"\\\n\u0001😀 81é\"\\\n\u0001😀 82é\"\\\n\u0001😀 83é\"\\\n\u0001😀 84é\"\\\n\u0001😀 85é\"\\\n\u0001😀 86é\"\\\n\u0001😀 87é\"\\\n\u0001😀 88é\"\\\n\u0001😀 89é\""]
["\\\n\u0001😀 90é\"\\\n\u0001😀 91é\"\\\n\u0001😀 92é\"\\\n\u0001😀 93é\"\\\n\u0001😀 94é\"\\\n\u0001😀 95é\"\\\n\u0001😀 96é\"\\\n\u0001😀 97é\"\\\n\u0001😀 98é\"\\\n\u0001😀 99é\"\\\n\u0001😀 100é\"\\\n\u0001😀 101é\"\\\n\u0001😀 102é\"\\\n\u0001😀 103é\"\\\n\u0001😀 104é\""]
["\\\n\u0001😀 105é\"\\\n\u0001😀 106é\"\\\n\u0001😀 107é\"\\\n\u0001😀 108é\"\\\n\u0001😀 109é\"\\\n\u0001😀 110é\"\\\n\u0001😀 111é\"\\\n\u0001😀 112é\"\\\n\u0001😀 113é\"\\\n\u0001😀 114é\"\\\n\u0001😀 115é\"\\\n\u0001😀 116é\"\\\n\u0001😀 117é\"\\\n\u0001😀 118é\"\\\n\u0001😀 119é\"\\\n\u0001😀 120é\"\\\n\u0001😀 121é\"\\\n\u0001😀 122é"]
["\"\\\n\u0001😀 123é\"\\\n\u0001😀 124é\"\\\n\u0001😀 125é\"\\\n\u0001😀 126é\"\\\n\u0001😀 127é\"\\\n\u0001😀 128é\"\\\n\u0001😀 129é\"\\\n\u0001😀 "]
[{"$range":"6d0414cce9250f1effdf5c369458e5b3a08dcfc455a56f606d716580ff583878","count":1},{"$range":"2e4996f3464f2fc4d25b147fe39be475c2208a3b79ba1ea6dde86f29ee7c1ccc","count":1}]
[{"$range":"c05f161c0c6cb5f7b98e12d2ef46ca9c2205ff3a9b4c748ab11f1c5bdb23fd02","count":1},{"$range":"3e0395dd3fd7f515dc8b26967370f51b63679242cd51b6f577028f76528077ca","count":1},{"$range":"bb5f1b42344142457f5db6af03cd6d502e1860b8445b470c5393cddae78cede4","count":1}]
[{"$range":"1d2d7ffc0f471ca38d190be8c630f118750d217f46aa031ce443c2996d26b791","count":1},{"$range":"9099208c6d84dafaac531c83a28c9270c53b1ef027a6db383195cc81ee9e1515","count":1},{"$range":"4da7423f70401a1cd610cc90154b0281ff4a80f924ceef05be7855ab2ab90c7a","count":1},{"$range":"284702eaaad6c0635446aed95342363f955be1e251d09b785e1c3d3bfea22da6","count":1}]
"ppppppppppppppppppppppppppppppppppppppppppppppppppppppppppppppppppppppppppppppppppppppppppppppppppppppppppppppppppppppppppppppppppppppppppppppppppppppppppppppppppppppppppppppppppppppppppppppppppppppppppppppppppppppppppppppppppppppppppppppppppppppppppppppppppppppppppppppppppppppppppppppppppppppppppppppppppppppppppppppppppppppppppppppppppppppppppppppppppppppppppppppppppppppppppppppppp"
{"id":7,"text":{"$text":[{"$range":"bb7784cfb43b50806a80eed1597bb2164c14850fe8f262745d6d469409e3a62e","count":2},{"$range":"be8c6054a3906373b2b0c904f293d5a41d1048255223af8c5d0fd681b57c5b19","count":3},{"$range":"4f23f9e686de255462b2a7cd261dd281c853902e5c048dd598f83ab89a1e144c","count":4}]},"photo":{"$link":"60016ee5cec27385725b1e8aa51245d41d714dacae022c53ca5af5d4707f56ba"}}
