
1412843634 511319 40 2 5973
