Dampers for 0 of 1 cable, with the worst figures of any mode at any stage:
cable  damper  clamp m  damping %  required %  stroke mm  force kN
S6     NONE          -          -         0.5          -         -

damper  used  in stock
VD-10      0         0
VD-40      0         0
VD-60      0         0

S6: NO DAMPER is left in stock for it. One more would do: VD-40 at 3.6 m, or VD-60 at 2.8 m.
