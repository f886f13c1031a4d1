0:00  blank standard           0
0:03  low standard          5000
0:06  high standard        50000
0:09  rinse                   50
0:12  check                14993
0:15  reservoir              326
0:18  school fountain       4194
0:21  old service line     82790
0:24  rinse                   83
0:27  rinse                   16
0:30  old service line      8269  diluted 10x
0:33  rinse                   82
0:36  rinse                   16
0:39  library tap           1146
0:42  check                14910
0:45  clinic                 487
0:48  farm well             7300
0:51  fire station          2017
0:54  bakery                 657
0:57  town hall             9221
1:00  check                11157
1:03  blank standard           0
1:06  low standard          5000
1:09  high standard        50000
1:12  rinse                   39
1:15  check                14985
1:18  clinic                 644
1:21  fire station          2687
1:24  bakery                 869
1:27  town hall            12354
1:30  pipe scale       saturated
1:33  rinse                 3576
1:36  rinse                  705
1:39  rinse                  131
1:42  check                14936
1:45  rinse                    8
1:48  check                14897
1:51  clinic                 639
1:54  fire station          2672
1:57  bakery                 864
2:00  town hall            12286
2:03  day care               446
2:06  check                14851
2:09  pipe scale       saturated  diluted 10x
2:12  rinse                 3554
2:15  rinse                  700
2:18  rinse                  130
2:21  check                14839
2:24  rinse                    8
2:27  check                14800
2:30  pipe scale           35526  diluted 100x
2:33  rinse                 3541
2:36  rinse                  698
2:39  rinse                  130
2:42  check                14787
2:45  rinse                    8
2:48  check                14748
2:51  pipe scale           35401  diluted 100x
2:54  rinse                 3529
2:57  rinse                  695
3:00  rinse                  129
3:03  check                14736
3:06  rinse                    8
3:09  check                14697
3:12  pipe scale           35278  diluted 100x
3:15  rinse                 3516
3:18  rinse                  693
3:21  rinse                  129
3:24  check                14684
3:27  rinse                    8
3:30  check                14645
3:33  pipe scale           35154  diluted 100x
3:36  rinse                 3504
3:39  rinse                  690
3:42  rinse                  128
3:45  check                14633

The run ended because there was nothing more to do.

reservoir         released      326 ng/L
school fountain   released     4194 ng/L
old service line  released    82690 ng/L
library tap       released     1146 ng/L
clinic            released      639 ng/L
farm well         MEASURE AGAIN: no passing check after it
fire station      released     2672 ng/L
bakery            released      864 ng/L
town hall         released    12286 ng/L
pipe scale        FLAGGED   3515400 ng/L, may carry traces
day care          released      446 ng/L
