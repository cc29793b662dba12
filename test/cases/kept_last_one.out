Dampers for 1 of 2 cables, with the worst figures of any mode at any stage:
cable  damper  clamp m  damping %  required %  stroke mm  force kN
S6     NONE          -          -         0.4          -         -
S8     VD-90       4.1      0.995         0.8       16.7      4.53  kept

damper  used  in stock
VD-90      1         1

S6: NO DAMPER is left in stock for it. One more would do: VD-90 at 3.6 m.

S8: keep VD-90 at 4.1 m from the anchor.
stage       tension kN  mode    Hz  damping %  halves in s  stroke mm  force kN
in service        4530     1  0.86      1.083         11.9       16.4      3.98
S7 removed        5710     1  0.96      0.995         11.6       16.7      4.53
