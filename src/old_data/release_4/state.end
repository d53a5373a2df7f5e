
1743485561 32602 58 2 5936
