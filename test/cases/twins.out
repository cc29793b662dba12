Dampers for 1 of 2 cables, with the worst figures of any mode at any stage:
cable     damper  clamp m  damping %  required %  stroke mm  force kN
S6 south  VD-40       3.6      0.752         0.6       19.7      2.91
S6 north  NONE          -          -         0.6          -         -

damper  used  in stock
VD-20      0         1
VD-40      1         1

S6 south: fit VD-40 at 3.6 m from the anchor.
stage       tension kN  mode    Hz  damping %  halves in s  stroke mm  force kN
S7 removed        4300     1  1.18      0.752         12.5       19.7      2.91

S6 north: the fitted VD-20 at 3.6 m won't do: too little damping.
S6 north: NO DAMPER is left in stock for it. One more would do: VD-40 at 3.6 m.
