{"year":2027,"orders":[{"currency":"EUR","lines":[{"price":1000,"tax":{"rate":0},"note":"line 0 of order 1"},{"price":1001,"tax":{"rate":1},"note":"line 1 of order 1"},{"price":1002,"tax":{"rate":2},"note":"line 2 of order 1"},{"price":1003,"tax":{"rate":3},"note":"line 3 of order 1"},{"price":1004,"tax":{"rate":4},"note":"line 4 of order 1"},{"price":1005,"tax":{"rate":5},"note":"line 5 of order 1"},{"price":1006,"tax":{"rate":6},"note":"line 6 of order 1"},{"price":1007,"tax":{"rate":7},"note":"line 7 of order 1"},{"price":1008,"tax":{"rate":8},"note":"line 8 of order 1"},{"price":1009,"tax":{"rate":9},"note":"line 9 of order 1"},{"price":1010,"tax":{"rate":10},"note":"line 10 of order 1"},{"price":1011,"tax":{"rate":11},"note":"line 11 of order 1"},{"price":1012,"tax":{"rate":12},"note":"line 12 of order 1"},{"price":1013,"tax":{"rate":13},"note":"line 13 of order 1"},{"price":1014,"tax":{"rate":14},"note":"line 14 of order 1"},{"price":1015,"tax":{"rate":15},"note":"line 15 of order 1"},{"price":1016,"tax":{"rate":16},"note":"line 16 of order 1"},{"price":1017,"tax":{"rate":17},"note":"line 17 of order 1"},{"price":1018,"tax":{"rate":18},"note":"line 18 of order 1"},{"price":1019,"tax":{"rate":19},"note":"line 19 of order 1"},{"price":1020,"tax":{"rate":20},"note":"line 20 of order 1"},{"price":1021,"tax":{"rate":21},"note":"line 21 of order 1"},{"price":1022,"tax":{"rate":22},"note":"line 22 of order 1"},{"price":1023,"tax":{"rate":23},"note":"line 23 of order 1"}]},{"currency":"GBP","lines":[{"price":2000,"tax":{"rate":0},"note":"line 0 of order 2"}]},{"currency":"USD","lines":[{"price":3000,"tax":{"rate":0},"note":"line 0 of order 3"},{"price":3001,"tax":{"rate":1},"note":"line 1 of order 3"},{"price":3002,"tax":{"rate":2},"note":"line 2 of order 3"},{"price":3003,"tax":{"rate":3},"note":"line 3 of order 3"},{"price":3004,"tax":{"rate":4},"note":"line 4 of order 3"},{"price":3005,"tax":{"rate":5},"note":"line 5 of order 3"},{"price":3006,"tax":{"rate":6},"note":"line 6 of order 3"},{"price":3007,"tax":{"rate":7},"note":"line 7 of order 3"},{"price":3008,"tax":{"rate":8},"note":"line 8 of order 3"},{"price":3009,"tax":{"rate":9},"note":"line 9 of order 3"},{"price":3010,"tax":{"rate":10},"note":"line 10 of order 3"},{"price":3011,"tax":{"rate":11},"note":"line 11 of order 3"}]}],"key":"kkkkkkkkkkkkkkkkkkkkkkkkkkkkkkkkkkkkkkkkkkkkkkkkkkkkkkkkkkkkkkkkkkkkkkkkkkkkkkkkkkkkkkkkkkkkkkkkkkkkkkkkkkkkkkkkkkkkkkkkkkkkkkkkkkkkkkkkkkkkkkkkkkkkkkkkkkkkkkkkkkkkkkkkkkkkkkkkkkkkkkkkkkkkkkkkkkkkkkkkkkkkkkkkkkkkkkkkkkkkkkkkkkkkkkkkkkkkkkkkkkkkkkkkkk","door":{"lock":"llllllllllllllllllllllllllllllllllllllllllllllllllllllllllllllllllllllllllllllllllllllllllllllllllllllllllllllllllllllllllllllllllllllllllllllllllllllllllllllllllllllllllllllllllllllllllllllllllllllll","paint":"pppppppppppppppppppppppppppppppppppppppppppppppppppppppppppppppppppppppppppppppppppppppppppppppppppppppppppppppppppppppppppppppppppppppppppppppppppppppppppppppppppppppppppppppppppppppppppppppppppppppppppppppppppppppppppppppppppppppppppppppppppppppppppppppppppp"}}
