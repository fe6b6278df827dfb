
1140690917 4633 16 2 2841
