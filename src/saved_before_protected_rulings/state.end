
1028787028 7885 26 2 4448
