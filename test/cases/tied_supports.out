Dampers for 2 of 2 cables, with the worst figures of any mode at any stage:
cable  damper  clamp m  support  damping %  required %  stroke mm  force kN
S6     VD-120      2.8  prop         1.072         0.4        8.7      3.98
S8     VD-120      3.3  rigid        0.882         0.4        9.1      3.39

damper  used  in stock
VD-120     2         2

S6: fit VD-120 on prop at 2.8 m from the anchor.
stage       tension kN  mode    Hz  damping %  halves in s  stroke mm  force kN
S7 removed        4300     1  1.21      1.072          8.5        8.7      3.98

All that was tried on S6:
damper  clamp m  support  damping %  stroke mm  force kN
VD-120      2.8  prop         1.072        8.7      3.98
VD-120      2.8  strut        1.072        8.7      3.98
VD-120      3.6  tripod       0.653        6.8      3.12

S8: fit VD-120 at 3.3 m from the anchor.
stage       tension kN  mode    Hz  damping %  halves in s  stroke mm  force kN
S7 removed        5700     1  1.00      0.882         12.6        9.1      3.39

All that was tried on S8:
damper  clamp m  support  damping %  stroke mm  force kN
VD-120      3.3  rigid        0.882        9.1      3.39
