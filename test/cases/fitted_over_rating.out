Dampers for 1 of 1 cable, with the worst figures of any mode at any stage:
cable  damper  clamp m  damping %  required %  stroke mm  force kN
S6     VD-40       2.8      0.464         0.3       15.5      2.29

damper  used  in stock
VD-40      1         1

S6: the fitted VD-40 at 3.6 m won't do: over damper force.
S6: fit VD-40 at 2.8 m from the anchor.
stage       tension kN  mode    Hz  damping %  halves in s  stroke mm  force kN
S7 removed        4300     1  1.18      0.464         20.2       15.5      2.29

All that was tried on S6:
damper  clamp m  damping %  stroke mm  force kN
VD-40       2.8      0.464       15.5      2.29
VD-40       3.6      0.752       19.7      2.91  over damper force
