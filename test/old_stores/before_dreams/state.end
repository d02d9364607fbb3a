
697531566 4345 13 2 1848
