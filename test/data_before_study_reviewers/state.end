
2253971079 7424 5 3 7126
