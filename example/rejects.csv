bundle,after,pieces
4127,30,2
