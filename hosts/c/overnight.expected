                             lead    copper
0:00  blank standard            0         0
0:03  low standard           5000       200
0:06  high standard         50000      2000
0:09  rinse                    50         2
0:12  check                 14993       600
0:15  reservoir               326        13
0:18  school fountain        4194       479  not for copper
0:21  old service line      82790       150
0:24  rinse                    83         0
0:27  rinse                    16         0
0:30  old service line       8269        15  diluted 10x  not for copper
0:33  rinse                    82         0
0:36  rinse                    16         0
0:39  library tap            1146        94
0:42  check                 14910       596
0:45  clinic                  487        45
0:48  farm well              7300        26
0:51  fire station           2017       231
0:54  bakery                  657      2530
0:57  rinse                     0         3
1:00  bakery                   65       253  diluted 10x  not for lead
1:03  rinse                     0         3
1:06  check                 11136       446
1:09  blank standard            0         0
1:12  low standard           5000       200
1:15  high standard         50000      2000
1:18  rinse                    40         2
1:21  check                 14986       599
1:24  clinic                  645        60
1:27  fire station           2688       309
1:30  bakery                  871      3392
1:33  rinse                    -9         3
1:36  bakery                   77       339  diluted 10x  not for lead
1:39  rinse                   -10         3
1:42  town hall             12335       717
1:45  check                 14928       597
1:48  pipe scale        saturated       895
1:51  rinse                  3572         1
1:54  rinse                   705         0
1:57  rinse                   132         0
2:00  day care                465       109
2:03  rinse                    -5         0
2:06  check                 14865       595
2:09  pipe scale        saturated        89  diluted 10x  not for copper
2:12  rinse                  3559         0
2:15  rinse                   703         0
2:18  rinse                   132         0
2:21  check                 14855       593
2:24  rinse                    10         0
2:27  check                 14816       593
2:30  pipe scale            35562         9  diluted 100x  not for copper
2:33  rinse                  3546         0
2:36  rinse                   700         0
2:39  rinse                   131         0
2:42  check                 14803       591
2:45  rinse                    10         0
2:48  check                 14764       590
2:51  pipe scale            35437         9  diluted 100x  not for copper
2:54  rinse                  3534         0
2:57  rinse                   698         0
3:00  rinse                   131         0
3:03  check                 14752       589
3:06  rinse                    10         0
3:09  check                 14713       588
3:12  pipe scale            35313         9  diluted 100x  not for copper
3:15  rinse                  3521         0
3:18  rinse                   695         0
3:21  rinse                   130         0
3:24  check                 14700       587
3:27  rinse                    10         0
3:30  check                 14661       586
3:33  pipe scale            35190         9  diluted 100x  not for copper
3:36  rinse                  3509         0
3:39  rinse                   693         0
3:42  rinse                   130         0
3:45  check                 14649       585

The run ended because there was nothing more to do.

reservoir         lead    released      326 ng/L
reservoir         copper  released       13 µg/L
school fountain   lead    released     4194 ng/L
old service line  lead    released    82690 ng/L
old service line  copper  released      150 µg/L
library tap       lead    released     1146 ng/L
library tap       copper  released       94 µg/L
clinic            lead    released      645 ng/L
clinic            copper  released       60 µg/L
farm well         lead    MEASURE AGAIN: no passing check after it
farm well         copper  MEASURE AGAIN: no passing check after it
fire station      lead    released     2688 ng/L
fire station      copper  released      309 µg/L
bakery            lead    released      871 ng/L
bakery            copper  released     3390 µg/L
town hall         lead    released    12335 ng/L
town hall         copper  released      717 µg/L
pipe scale        lead    FLAGGED   3519000 ng/L, may carry traces
pipe scale        copper  released      895 µg/L
day care          lead    FLAGGED       465 ng/L, may carry traces
day care          copper  released      109 µg/L
