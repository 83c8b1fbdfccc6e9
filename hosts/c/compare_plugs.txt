Hours of warning before the first failure, by pitted part
plug                input pinion  planet bearing    mast bearing     bronze cage
input drain           158 to 178   missed 3 of 3   missed 3 of 3   missed 3 of 3
mast drain         missed 3 of 3   missed 3 of 3      175 to 232   missed 3 of 3
planet drain       missed 3 of 3   missed 1 of 3        55 to 75   missed 3 of 3
pump inlet              22 to 66   missed 3 of 3   missed 1 of 3   missed 3 of 3
after the filter   missed 3 of 3   missed 3 of 3   missed 3 of 3   missed 3 of 3

A pitted mast bearing and a plug at the pump inlet, after 230 hours
part             damage mm2  dents  suspended  settled  on plug  in filter  drained
input pinion            0.0      0          0        0        0          0        0
planet bearing         30.7     24          0      103        4        190        0
mast bearing           26.1      0          0       92       12        167        0
bronze cage             0.0      0          0        0        0          0        0

On the plug
    50 um  planet bearing       4
    50 um  mast bearing         4
   150 um  mast bearing         7
   400 um  mast bearing         1

Hidden in the filter
    50 um  planet bearing     133
    50 um  mast bearing       122
   150 um  planet bearing      55
   150 um  mast bearing        45
   400 um  planet bearing       2
