{"lines":{"S0":{"price":100,"parts":[],"note":"line 0 of the order"},"S7":{"price":101,"parts":[1],"note":"line 1 of the order"},"S14":{"price":102,"parts":[2,2],"note":"line 2 of the order"},"S21":{"price":103,"parts":[],"note":"line 3 of the order"},"S28":{"price":104,"parts":[4],"note":"line 4 of the order"},"S5":{"price":105,"parts":[5,5],"note":"line 5 of the order"},"S12":{"price":106,"parts":[],"note":"line 6 of the order"},"S19":{"price":107,"parts":[7],"note":"line 7 of the order"},"S26":{"price":108,"parts":[8,8],"note":"line 8 of the order"},"S3":{"price":109,"parts":[],"note":"line 9 of the order"},"S10":{"price":110,"parts":[10],"note":"line 10 of the order"},"S17":{"price":111,"parts":[11,11],"note":"line 11 of the order"},"S24":{"price":112,"parts":[],"note":"line 12 of the order"},"S1":{"price":113,"parts":[13],"note":"line 13 of the order"},"S8":{"price":114,"parts":[14,14],"note":"line 14 of the order"},"S15":{"price":115,"parts":[],"note":"line 15 of the order"},"S22":{"price":116,"parts":[16],"note":"line 16 of the order"},"S29":{"price":117,"parts":[17,17],"note":"line 17 of the order"},"S6":{"price":118,"parts":[],"note":"line 18 of the order"},"S13":{"price":119,"parts":[19],"note":"line 19 of the order"},"S20":{"price":120,"parts":[20,20],"note":"line 20 of the order"},"S27":{"price":121,"parts":[],"note":"line 21 of the order"},"S4":{"price":122,"parts":[22],"note":"line 22 of the order"},"S11":{"price":123,"parts":[23,23],"note":"line 23 of the order"},"S18":{"price":124,"parts":[],"note":"line 24 of the order"},"S25":{"price":125,"parts":[25],"note":"line 25 of the order"},"S2":{"price":126,"parts":[26,26],"note":"line 26 of the order"},"S9":{"price":127,"parts":[],"note":"line 27 of the order"},"S16":{"price":128,"parts":[28],"note":"line 28 of the order"},"S23":{"price":129,"parts":[29,29],"note":"line 29 of the order"}},"currency":"EUR","$unit":"kg"}
