Dampers for 0 of 1 cable, with the worst figures of any mode at any stage:
cable  damper  clamp m  damping %  required %  stroke mm  force kN
S6     NONE          -          -         0.6          -         -

damper  used  in stock

S6: NO DAMPER is listed in the job.
