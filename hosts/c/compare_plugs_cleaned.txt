Seeds: 3. Notice needed: 10 hours. Flights between plug cleanings: 25.

Timely trials, by pitted part
plugs                    input pinion  planet bearing    mast bearing     bronze cage
input drain                         3               0               0               0
mast drain                          0               0               3               0
planet drain                        0               0               2               0
pump inlet                          0               0               0               0
after the filter                    0               0               0               0
input and mast drains               3               0               3               0

Median hours of notice before the first failure, by pitted part
plugs                    input pinion  planet bearing    mast bearing     bronze cage
input drain                     129.3             0.0             0.0             0.0
mast drain                        0.0             0.0           161.1             0.0
planet drain                      0.0             0.0            12.9             0.0
pump inlet                        0.0             0.0             0.0             0.0
after the filter                  0.0             0.0             0.0             0.0
input and mast drains           129.3             0.0           161.1             0.0

Ranking
1. input and mast drains
2. input drain
3. mast drain
4. planet drain
5. pump inlet
6. after the filter

A pitted mast bearing and a plug at the pump inlet, after 230 hours
part             damage mm2  dents  suspended  settled  on plug  in filter  drained
input pinion            0.0      0          0        0        0          0        0
planet bearing         30.7     24          0      103        4        190        0
mast bearing           26.1      0          0       92       12        167        0
bronze cage             0.0      0          0        0        0          0        0

On the plug
    50 um  planet bearing       4
    50 um  mast bearing         4
   150 um  mast bearing         7
   400 um  mast bearing         1

Hidden in the filter
    50 um  planet bearing     133
    50 um  mast bearing       122
   150 um  planet bearing      55
   150 um  mast bearing        45
   400 um  planet bearing       2
