{"parcel 40":40,"parcel 41":41,"parcel 42":42,"parcel 43":43,"parcel 44":44,"parcel 45":45,"parcel 46":46,"parcel 47":47,"parcel 48":48,"parcel 49":49,"parcel 50":50,"parcel 51":51,"parcel 52":52,"parcel 53":53,"parcel 54":54,"parcel 55":55,"parcel 56":56,"parcel 57":57,"parcel 58":58,"parcel 59":59,"parcel 60":60,"parcel 61":61,"parcel 62":62,"parcel 63":63,"parcel 64":64,"parcel 65":65,"parcel 66":66,"parcel 67":67,"parcel 68":68,"parcel 69":69,"parcel 70":70,"parcel 71":71,"parcel 72":72,"parcel 73":73,"parcel 74":74,"parcel 75":75,"parcel 76":76,"parcel 77":77,"parcel 78":78,"parcel 79":79,"late":null,"$first":null,"parcel 20a":null,"parcel 10":10,"parcel 11":11,"parcel 12":12,"parcel 13":13,"parcel 14":14,"parcel 15":15,"parcel 16":16,"parcel 17":17,"parcel 18":18,"parcel 19":19,"parcel 20":20,"route 000":true,"route 001":true,"route 002":true,"route 003":true,"route 004":true,"route 005":true,"route 006":true,"route 007":true,"route 008":true,"route 009":true,"route 010":true,"route 011":true,"route 012":true,"route 013":true,"route 014":true,"route 015":true,"route 016":true,"route 017":true,"route 018":true,"route 019":true,"route 020":true,"route 021":true,"route 022":true,"route 023":true,"route 024":true,"route 025":true,"route 026":true,"route 027":true,"route 028":true,"route 029":true,"route 030":true,"route 031":true,"route 032":true,"route 033":true,"route 034":true,"route 035":true,"route 036":true,"route 037":true,"route 038":true,"route 039":true}
