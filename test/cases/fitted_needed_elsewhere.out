Dampers for 2 of 2 cables, with the worst figures of any mode at any stage:
cable  damper  clamp m  damping %  required %  stroke mm  force kN
S6     VD-20       3.6      0.381         0.3       18.9      1.40
S8     VD-40       4.1      0.506        0.45       18.7      2.27

damper  used  in stock
VD-20      1         1
VD-40      1         1

S6: the fitted VD-40 at 3.6 m passes, but another cable needs it.
S6: fit VD-20 at 3.6 m from the anchor.
stage       tension kN  mode    Hz  damping %  halves in s  stroke mm  force kN
S7 removed        4360     1  1.17      0.381         24.7       18.9      1.40

S8: fit VD-40 at 4.1 m from the anchor.
stage       tension kN  mode    Hz  damping %  halves in s  stroke mm  force kN
S7 removed        5620     1  0.97      0.506         22.6       18.7      2.27
