
1525374652 19075 15 3 13809
