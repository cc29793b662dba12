Dampers for 1 of 2 cables, with the worst figures of any mode at any stage:
cable  damper  clamp m  damping %  required %  stroke mm  force kN
S6     NONE          -          -         0.8          -         -
S8     VD-20       4.1      0.257         0.2       20.2      1.21

damper  used  in stock
VD-40      0         1
VD-20      1         1

S6: the fitted VD-40 at 3.6 m won't do: too little damping.
S6: NO DAMPER passes. The nearest miss is VD-40 at 3.6 m.
stage       tension kN  mode    Hz  damping %  halves in s  stroke mm  force kN
S7 removed        4410     1  1.17      0.719         13.1       18.4      2.71  too little damping

S8: fit VD-20 at 4.1 m from the anchor.
stage       tension kN  mode    Hz  damping %  halves in s  stroke mm  force kN
S7 removed        5500     1  0.95      0.257         45.2       20.2      1.21
