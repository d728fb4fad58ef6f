ann's tree 1 has 35 of 36 shoots, and 96 energy. A shoot costs 8.
It's staked to j12:9.
Allowed to prune it: bo.
shoot                       place   recent light
1                           j12:0   -
+-2                         j12:1   -
  +-3                       j12:2   -
  | +-5                     j11:3   -
  |   +-6                   j12:4   -
  |   | +-7                 j11:5   -
  |   |   +-8               j10:5   -
  |   |   +-10              j11:6   -
  |   |   | +-11            j10:7   -
  |   |   | | +-14          j11:8   -
  |   |   | |   +-17        j11:9   -
  |   |   | |     +-18      j11:10  3
  |   |   | |     +-19      j10:10  11
  |   |   | |     | +-28    j9:10   18
  |   |   | |     | +-31    i9:10   17
  |   |   | |     | +-35    k9:10   17
  |   |   | |     +-20      i11:10  3
  |   |   | |     | +-23    h11:10  3
  |   |   | |     | | +-33  g11:10  2
  |   |   | |     | +-29    h10:10  10
  |   |   | |     | +-30    h12:10  -
  |   |   | |     +-21      i10:10  11
  |   |   | |     +-22      i12:10  -
  |   |   | |     | +-32    i13:10  -
  |   |   | |     +-24      j12:10  -
  |   |   | |     +-25      k11:10  3
  |   |   | |     | +-34    l11:10  3
  |   |   | |     +-26      k10:10  11
  |   |   | |     +-27      k12:10  -
  |   |   | +-13            i10:7   -
  |   |   +-12              j10:6   -
  |   |   +-15              j12:6   -
  |   +-16                  i12:4   -
  +-4                       j11:2   -
  +-9                       i12:2   -
