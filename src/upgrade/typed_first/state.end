
2208923426 7003 11 2 5645
