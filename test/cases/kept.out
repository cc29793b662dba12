Dampers for 1 of 1 cable, with the worst figures of any mode at any stage:
cable  damper  clamp m  damping %  required %  stroke mm  force kN
S6     VD-40       2.8      0.467         0.4       28.9      8.49  kept

damper  used  in stock
VD-40      1         1
VD-90      0         1

S6: keep VD-40 at 2.8 m from the anchor.
stage       tension kN  mode    Hz  damping %  halves in s  stroke mm  force kN
in service        3370     1  1.04      0.520         20.4       15.1      1.98
                           2  2.09      0.923          5.8       28.4      7.46
S7 removed        4240     1  1.17      0.467         20.2       15.2      2.23
                           2  2.34      0.848          5.6       28.9      8.49
