0:00  blank standard           0
0:03  low standard          5000
0:06  high standard        50000
0:09  rinse                   50
0:12  check                14993
0:15  reservoir              326
0:18  school fountain       4194
0:21  old service line     82790
0:24  rinse                   83
0:27  rinse                   16
0:30  old service line      8269  diluted 10x
0:33  rinse                   82
0:36  rinse                   16
0:39  library tap           1146
0:42  check                14910
0:45  clinic                 487
0:48  farm well             7300
0:51  fire station          2017
0:54  bakery                 657
0:57  town hall             9221
1:00  check                11157
1:03  blank standard           0
1:06  low standard          5000
1:09  high standard        50000
1:12  rinse                   39
1:15  check                14985
1:18  clinic                 644
1:21  fire station          2687
1:24  bakery                 869
1:27  town hall            12354
1:30  pipe scale       saturated
1:33  rinse                 3576
1:36  rinse                  705
1:39  rinse                  131
1:42  check                14936
1:45  rinse                    8
1:48  check                14897
1:51  clinic                 639
1:54  fire station          2672
1:57  bakery                 864
2:00  town hall            12286
2:03  pipe scale       saturated  diluted 10x
2:06  rinse                 3557
2:09  rinse                  701
2:12  rinse                  130
2:15  check                14854
2:18  rinse                    8
2:21  check                14815
2:24  clinic                 635
2:27  fire station          2657
2:30  bakery                 859
2:33  town hall            12218
2:36  pipe scale           35487  diluted 100x
2:39  rinse                 3537
2:42  rinse                  697
2:45  rinse                  129
2:48  check                14773
2:51  rinse                    8
2:54  check                14734
2:57  clinic                 632
3:00  fire station          2642
3:03  bakery                 855
3:06  town hall            12151
3:09  pipe scale           35292  diluted 100x
3:12  rinse                 3517
3:15  rinse                  693
3:18  rinse                  129
3:21  check                14691
3:24  rinse                    8
3:27  check                14653
3:30  pipe scale           35172  diluted 100x
3:33  rinse                 3506
3:36  rinse                  691
3:39  rinse                  128
3:42  day care               454
3:45  rinse                   -6
3:48  check                14599

The run ended because there was nothing more to do.

reservoir         released      326 ng/L
school fountain   released     4194 ng/L
old service line  released    82690 ng/L
library tap       released     1146 ng/L
clinic            FLAGGED       632 ng/L, may carry traces
farm well         MEASURE AGAIN: no passing check after it
fire station      FLAGGED      2642 ng/L, may carry traces
bakery            FLAGGED       855 ng/L, may carry traces
town hall         FLAGGED     12151 ng/L, may carry traces
pipe scale        released  3517200 ng/L
day care          FLAGGED       454 ng/L, may carry traces
