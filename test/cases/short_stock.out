Dampers for 1 of 2 cables, with the worst figures of any mode at any stage:
cable  damper  clamp m  support  damping %  required %  stroke mm  force kN
S6     VD-120      3.6  tripod       1.235         0.5        8.1      3.44
S8     NONE          -  -                -         0.7          -         -

damper  used  in stock
VD-120     1         1

S6: fit VD-120 on tripod at 3.6 m from the anchor.
stage       tension kN  mode    Hz  damping %  halves in s  stroke mm  force kN
S7 removed        4250     1  1.13      1.235          7.9        8.1      3.44

S8: NO DAMPER is left in stock for it. One more would do: VD-120 on tripod at 4.1 m.
