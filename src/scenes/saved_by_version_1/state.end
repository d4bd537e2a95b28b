
3508445230 3442 15 2 2098
