{"status":"open","currency":"EUR","lines":[{"sku":"S0","price":10,"note":"line 0 of the order for the north depot"},{"sku":"S1","price":11,"note":"line 1 of the order for the north depot"},{"sku":"S2","price":12,"note":"line 2 of the order for the north depot"},{"sku":"S3","price":13,"note":"line 3 of the order for the north depot"},{"sku":"S4","price":14,"note":"line 4 of the order for the north depot"},{"sku":"S5","price":15,"note":"line 5 of the order for the north depot"},{"sku":"S6","price":16,"note":"line 6 of the order for the north depot"},{"sku":"S7","price":17,"note":"line 7 of the order for the north depot"},{"sku":"S8","price":18,"note":"line 8 of the order for the north depot"},{"sku":"S9","price":19,"note":"line 9 of the order for the north depot"},{"sku":"S10","price":20,"note":"line 10 of the order for the north depot"},{"sku":"S11","price":21,"note":"line 11 of the order for the north depot"},{"sku":"S12","price":22,"note":"line 12 of the order for the north depot"},{"sku":"S13","price":23,"note":"line 13 of the order for the north depot"}]}
