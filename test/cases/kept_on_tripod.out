Dampers for 2 of 2 cables, with the worst figures of any mode at any stage:
cable  damper  clamp m  support  damping %  required %  stroke mm  force kN
S6     VD-90       3.6  tripod       1.040         0.4       12.9      4.30  kept
S8     VD-40       4.1  rigid        0.487        0.45       18.6      2.25

damper  used  in stock
VD-40      1         1
VD-90      1         1

S6: keep VD-90 on tripod at 3.6 m from the anchor.
stage       tension kN  mode    Hz  damping %  halves in s  stroke mm  force kN
in service        3410     1  1.07      1.122          9.3       12.7      3.83
S7 removed        4190     1  1.18      1.040          9.0       12.9      4.30

S8: fit VD-40 at 4.1 m from the anchor.
stage       tension kN  mode    Hz  damping %  halves in s  stroke mm  force kN
in service        4530     1  0.86      0.545         23.7       18.5      1.99
S7 removed        5750     1  0.96      0.487         23.5       18.6      2.25
