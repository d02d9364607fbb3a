
3183595660 4393 14 2 1828
