Dampers for 2 of 2 cables, with the worst figures of any mode at any stage:
cable  damper  clamp m  damping %  required %  stroke mm  force kN
S6     VD-90       1.2      0.215         0.2        7.1      2.14  kept
S8     VD-40       4.1      0.547         0.5       18.0      1.93

damper  used  in stock
VD-40      1         2
VD-90      1         1

S6: keep VD-90 at 1.2 m from the anchor.
stage       tension kN  mode    Hz  damping %  halves in s  stroke mm  force kN
S7 removed        3490     1  1.07      0.215         47.9        7.1      2.14

S8: fit VD-40 at 4.1 m from the anchor.
stage       tension kN  mode    Hz  damping %  halves in s  stroke mm  force kN
S7 removed        4500     1  0.85      0.547         23.7       18.0      1.93
