Dampers for 2 of 2 cables, with the worst figures of any mode at any stage:
cable  damper  clamp m  support  damping %  required %  stroke mm  force kN
S6     VD-40       3.6  rigid        0.758        1e-9       21.1      3.18
S9     VD-60       1.8  rigid        0.916         0.5        8.5      0.57

damper  used  in stock
VD-20      0         1
VD-40      1         1
VD-60      1         1

S6: fit VD-40 at 3.6 m from the anchor.
stage       tension kN  mode    Hz  damping %  halves in s  stroke mm  force kN
S7 removed        4390     1  1.20      0.758         12.2       21.1      3.18

S9: fit VD-60 at 1.8 m from the anchor.
stage       tension kN  mode    Hz  damping %  halves in s  stroke mm  force kN
S7 removed      245.25     1  0.35      0.916         34.1        8.5      0.57
