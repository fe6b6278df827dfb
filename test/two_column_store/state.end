
2810656691 5071 11 2 3683
