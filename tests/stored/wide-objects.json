{"unsorted":{"name 0":0,"name 37":1,"name 74":2,"":3,"$link":4,"$$":5,"a/b":6,"~":7,"é":8,"name 111":9,"name 28":10,"name 65":11,"name 102":12,"name 19":13,"name 56":14,"name 93":15,"name 10":16,"name 47":17,"name 84":18,"name 1":19,"name 38":20,"name 75":21,"name 112":22,"name 29":23,"name 66":24,"name 103":25,"name 20":26,"name 57":27,"name 94":28,"name 11":29,"name 48":30,"name 85":31,"name 2":32,"name 39":33,"name 76":34,"name 113":35,"name 30":36,"name 67":37,"name 104":38,"name 21":39,"name 58":40,"name 95":41,"name 12":42,"name 49":43,"name 86":44,"name 3":45,"name 40":46,"name 77":47,"name 114":48,"name 31":49,"name 68":50,"name 105":51,"name 22":52,"name 59":53,"name 96":54,"name 13":55,"name 50":"vvvvvvvvvvvvvvvvvvvvvvvvvvvvvvvvvvvvvvvvvvvvvvvvvvvvvvvvvvvvvvvvvvvvvvvvvvvvvvvvvvvvvvvvvvvvvvvvvvvvvvvvvvvvvvvvvvvvvvvvvvvvvvvvvvvvvvvvvvvvvvvvvvvvvvvvvvvvvvvvvvvvvvvvvvvvvvvvvvvvvvvvvvvvvvvvvvvvvvvvvvvvvvvvvvvvvvvvvvvvvvvvvvvvvvvvvvvvvvvvvvvvvvvvvvvvvvvvvvvvvvvvvvvvvvvvvvvvvvvvvvvvvvvvvvvvvvvvvvvvvvvvvvvvvvvvvvvvvvvvvvvvvvvvvvvvvvvvvvvvvvvvvvvvvvvvvvvvvvvvvvvvvvvvvvvvvvvvvvvvvvvvvvvvvv","name 87":57,"name 4":58,"name 41":59,"name 78":60,"name 115":61,"name 32":62,"name 69":63,"name 106":64,"name 23":65,"name 60":66,"name 97":67,"name 14":68,"name 51":69,"name 88":70,"name 5":71,"name 42":72,"name 79":73,"name 116":74,"name 33":75,"name 70":76,"name 107":77,"name 24":78,"name 61":79,"name 98":80,"name 15":81,"name 52":82,"name 89":83,"name 6":84,"name 43":85,"name 80":86,"name 117":87,"name 34":88,"name 71":89,"name 108":90,"name 25":91,"name 62":92,"name 99":93,"name 16":94,"name 53":95,"name 90":96,"name 7":97,"name 44":98,"name 81":99,"name 118":100,"name 35":101,"name 72":102,"name 109":103,"name 26":104,"name 63":105,"name 100":106,"name 17":107,"name 54":108,"name 91":109,"name 8":110,"name 45":111,"name 82":112,"name 119":113,"name 36":114,"name 73":115,"name 110":116,"name 27":117,"name 64":118,"name 101":119,"name 18":120,"name 55":121,"name 92":122,"name 9":123,"name 46":124,"name 83":125},"sorted":{"https://example.org/00":null,"https://example.org/01":true,"https://example.org/02":1.50,"https://example.org/03":-0,"https://example.org/04":1e999,"https://example.org/05":null,"https://example.org/06":true,"https://example.org/07":1.50,"https://example.org/08":-0,"https://example.org/09":1e999,"https://example.org/10":null,"https://example.org/11":true,"https://example.org/12":1.50,"https://example.org/13":-0,"https://example.org/14":1e999,"https://example.org/15":null,"https://example.org/16":true,"https://example.org/17":1.50,"https://example.org/18":-0,"https://example.org/19":1e999,"https://example.org/20":null,"https://example.org/21":true,"https://example.org/22":1.50,"https://example.org/23":-0,"https://example.org/24":1e999,"https://example.org/25":null,"https://example.org/26":true,"https://example.org/27":1.50,"https://example.org/28":-0,"https://example.org/29":1e999,"https://example.org/30":null,"https://example.org/31":true,"https://example.org/32":1.50,"https://example.org/33":-0,"https://example.org/34":1e999,"https://example.org/35":null,"https://example.org/36":true,"https://example.org/37":1.50,"https://example.org/38":-0,"https://example.org/39":1e999},"$range":{"$text":[]}}
