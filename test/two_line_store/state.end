
2371932520 3076 10 2 2446
