
1680448127 1992 7 2 1552
