Dampers for 1 of 2 cables, with the worst figures of any mode at any stage:
cable  damper  clamp m  damping %  required %  stroke mm  force kN
S6     NONE          -          -         0.8          -         -
S8     VD-40       4.1      0.508         0.4       18.1      2.19

damper  used  in stock
VD-40      1         1
VD-20      0         1

S6: the fitted VD-40 at 3.6 m won't do: too little damping.
S6: NO DAMPER passes. The nearest miss is VD-40 at 3.6 m.
stage       tension kN  mode    Hz  damping %  halves in s  stroke mm  force kN
S7 removed        4390     1  1.20      0.758         12.2       21.1      3.18  too little damping

S8: fit VD-40 at 4.1 m from the anchor.
stage       tension kN  mode    Hz  damping %  halves in s  stroke mm  force kN
S7 removed        5580     1  0.96      0.508         22.6       18.1      2.19
