Dampers for 1 of 1 cable, with the worst figures of any mode at any stage:
cable  damper  clamp m  damping %  required %  stroke mm  force kN
S6     VD-40       3.6      0.771         0.6       21.9      6.52

damper  used  in stock
VD-40      1         1
VD-90      0         1

S6: fit VD-40 at 3.6 m from the anchor.
stage       tension kN  mode    Hz  damping %  halves in s  stroke mm  force kN
S7 removed        4200     1  1.18      0.771         12.1       11.8      1.76
                           2  2.38      1.323          3.6       21.9      6.52

All that was tried on S6:
damper  clamp m  damping %  stroke mm  force kN
VD-40       3.6      0.771       21.9      6.52
VD-90       3.6      1.419       16.3     11.08  over damper force
