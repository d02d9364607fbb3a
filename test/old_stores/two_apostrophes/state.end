
3226957878 3061 8 2 1922
