
973783557 2777867 18 2 2292
