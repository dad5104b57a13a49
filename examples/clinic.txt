August 2027
                 mo tu we th fr  mo tu we th fr  mo tu we th fr  mo tu we th fr  tu
                  2  3  4  5  6   9 10 11 12 13  16 17 18 19 20  23 24 25 26 27  31
                  *  *  *  *  *   *  *  *  *  *
Ann               .  .  .  .  .   .  .  .  .  .   #  #  #  #  #   #  #  #  #  #   .
Bo                #  #  #  #  #   #  #  #  #  #   .  .  .  .  .   .  .  .  .  .   .
Cy                #  #  #  #  #   .  .  .  .  .   .  .  .  .  .   .  .  .  .  .   .
Di                .  .  .  .  .   #  #  #  #  #   .  .  .  .  .   .  .  .  .  .   .
Ed                .  .  .  .  .   .  .  .  .  .   #  #  #  #  #   .  .  .  .  .   .
Flo               #  #  #  #  #   #  #  #  #  #   .  .  .  .  .   .  .  .  .  .   .
spare nurse       0  0  0  0  0   0  0  0  0  0   0  1  1  1  1   0  1  1  1  1   2
spare reception   1  1  1  1  1   0  0  0  0  0   1  1  1  1  1   2  2  2  2  2   2

# on leave   . at work   * peak week   spare: how many more could be away

Round 1
  Bo and Flo, rank 1: granted 2 Aug to 13 Aug (10 days)
  Di, rank 1: granted 9 Aug to 13 Aug (5 days)
  Cy, rank 1: granted a shorter break, 2 Aug to 6 Aug (5 days)
    2 Aug to 13 Aug was blocked:
      too little nurse cover on 9 Aug to 13 Aug
  Ed, rank 1: refused
    2 Aug to 13 Aug was blocked:
      too little reception cover on 9 Aug to 13 Aug
  Ed, rank 2: granted 16 Aug to 20 Aug (5 days)
  Ann, rank 1: granted a fallback, 16 Aug to 27 Aug (10 days)
    2 Aug to 13 Aug was blocked:
      too little nurse cover on 2 Aug to 13 Aug

Round 2
  Di, rank 2: refused
    23 Aug to 31 Aug was blocked:
      too little nurse cover on 23 Aug
      Di has too little balance for 31 Aug

Name  Waiting since  Days granted  Days left  Peak week in 2027
Ann   2026                     10          5  no
Bo    2023                     10          2  yes
Cy    2025                      5         15  yes
Di    2024                      5          5  yes
Ed    2026                      5         10  no
Flo   2023                     10          2  yes
