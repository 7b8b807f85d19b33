
2645053976 7471 13 2 5644
