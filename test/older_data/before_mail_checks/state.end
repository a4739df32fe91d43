
1365313926 13455 7 3 11874
