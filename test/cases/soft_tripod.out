Dampers for 1 of 1 cable, with the worst figures of any mode at any stage:
cable  damper  clamp m  support  damping %  required %  stroke mm  force kN
S6     VD-40       3.6  tripod       0.676         0.6       16.1      5.02

damper  used  in stock
VD-40      1         1
VD-120     0         1

S6: fit VD-40 on tripod at 3.6 m from the anchor.
stage       tension kN  mode    Hz  damping %  halves in s  stroke mm  force kN
in service        3250     1  1.07      0.780         13.2       10.2      1.38
                           2  2.16      0.959          5.4       16.0      4.33
S7 removed        4350     1  1.24      0.676         13.2       10.2      1.59
                           2  2.49      0.834          5.4       16.1      5.02

All that was tried on S6:
damper  clamp m  support  damping %  stroke mm  force kN
VD-40       3.6  tripod       0.676       16.1      5.02
VD-120      3.6  tripod       0.485        7.1      6.67  too little damping
