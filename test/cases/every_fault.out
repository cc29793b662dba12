Dampers for 0 of 1 cable, with the worst figures of any mode at any stage:
cable  damper  clamp m  support  damping %  required %  stroke mm  force kN
S6     NONE          -  -                -        0.95          -         -

damper  used  in stock
VD-90      0         1

S6: NO DAMPER passes. The nearest miss is VD-90 on tripod at 3.6 m.
stage       tension kN  mode    Hz  damping %  halves in s  stroke mm  force kN
S7 removed        4200     1  1.17      1.226          7.7        9.1      3.01
                           2  2.36      1.250          3.8       13.0      8.65  over stroke, over damper force, over support force

All that was tried on S6:
damper  clamp m  support  damping %  stroke mm  force kN
VD-90       2.8  strut        0.891       12.6      8.32  too little damping, over stroke, over damper force, over support force
VD-90       3.6  tripod       1.226       13.0      8.65  over stroke, over damper force, over support force
