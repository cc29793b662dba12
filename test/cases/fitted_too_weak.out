Dampers for 1 of 2 cables, with the worst figures of any mode at any stage:
cable  damper  clamp m  damping %  required %  stroke mm  force kN
S6     VD-40       3.6      0.765         0.6       20.5      3.05
S8     NONE          -          -         0.9          -         -

damper  used  in stock
VD-40      1         2

S6: the fitted VD-40 at 2.8 m won't do: too little damping.
S6: fit VD-40 at 3.6 m from the anchor.
stage       tension kN  mode    Hz  damping %  halves in s  stroke mm  force kN
in service        3290     1  1.04      0.861         12.4       20.3      2.65
S7 removed        4300     1  1.19      0.765         12.2       20.5      3.05

S8: the fitted VD-40 at 3.3 m won't do: too little damping.
S8: NO DAMPER passes. The nearest miss is VD-40 at 4.1 m.
stage       tension kN  mode    Hz  damping %  halves in s  stroke mm  force kN
in service        4390     1  0.84      0.553         23.7       18.7      1.98  too little damping
S7 removed        5700     1  0.96      0.489         23.5       18.8      2.26  too little damping
