Seeds: 20. Notice needed: 10 hours. Flights between plug cleanings: never cleaned.

Timely trials, by pitted part
plugs                    input pinion  planet bearing    mast bearing     bronze cage
input drain                        20               0               0               0
mast drain                          0               0              20               0
planet drain                        0               8              20               0
pump inlet                         20               0               5               0
after the filter                    0               0               0               0
input and mast drains              20               0              20               0

Median hours of notice before the first failure, by pitted part
plugs                    input pinion  planet bearing    mast bearing     bronze cage
input drain                     158.4             0.0             0.0             0.0
mast drain                        0.0             0.0           206.5             0.0
planet drain                      0.0             0.0            57.4             0.0
pump inlet                       50.0             0.0             0.0             0.0
after the filter                  0.0             0.0             0.0             0.0
input and mast drains           158.4             0.0           203.9             0.0

Ranking
1. input and mast drains
2. planet drain
3. pump inlet
4. input drain
5. mast drain
6. after the filter

A pitted mast bearing and a plug at the pump inlet, after 234 hours
part             damage mm2  dents  suspended  settled  on plug  in filter  drained
input pinion            0.0      0          0        0        0          0        0
planet bearing         30.5     33          0       97       10        186        0
mast bearing           27.3      0          0       93        9        185        0
bronze cage             0.0      0          0        0        0          0        0

On the plug
    50 um  planet bearing       5
    50 um  mast bearing         5
   150 um  planet bearing       4
   150 um  mast bearing         3
   400 um  planet bearing       1
   400 um  mast bearing         1

Hidden in the filter
    50 um  planet bearing     131
    50 um  mast bearing       129
   150 um  planet bearing      53
   150 um  mast bearing        56
   400 um  planet bearing       2
