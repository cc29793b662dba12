Dampers for 1 of 1 cable, with the worst figures of any mode at any stage:
cable  damper  clamp m  damping %  required %  stroke mm  force kN
C1     D100          3      1.277           1       21.2     16.97

damper  used  in stock
D100       1         1

C1: fit D100 at 3 m from the anchor.
stage   tension kN  mode    Hz  damping %  halves in s  stroke mm  force kN
before        2000     1  1.01      1.546          7.1       14.0      4.45
                       2  2.05      1.277          4.3       17.9     11.50
during        3125     1  1.26      1.484          5.9       15.3      6.07
                       2  2.55      1.428          3.1       21.2     16.97
