Dampers for 2 of 2 cables, with the worst figures of any mode at any stage:
cable  damper  clamp m  support  damping %  required %  stroke mm  force kN
S6     VD-40       3.6  rigid        0.738         0.4       13.7      2.01
S8     VD-90       4.1  frame        0.958         0.8       20.8      5.64

damper  used  in stock
VD-40      1         1
VD-90      1         1

S6: fit VD-40 at 3.6 m from the anchor.
stage       tension kN  mode    Hz  damping %  halves in s  stroke mm  force kN
in service        3340     1  1.03      0.827         13.0       13.6      1.76
S7 removed        4320     1  1.17      0.738         12.8       13.7      2.01

All that was tried on S6:
damper  clamp m  support  damping %  stroke mm  force kN
VD-40       2.8  rigid        0.455       10.8      1.58
VD-40       3.6  rigid        0.738       13.7      2.01
VD-90       2.8  rigid        0.907       10.1      3.35
VD-90       3.6  rigid        1.376       12.5      4.14

S8: the fitted VD-40 on frame at 4.1 m won't do: too little damping, over stroke.
S8: fit VD-90 on frame at 4.1 m from the anchor.
stage       tension kN  mode    Hz  damping %  halves in s  stroke mm  force kN
in service        4460     1  0.85      1.046         12.4       20.5      4.94
S7 removed        5650     1  0.96      0.958         12.1       20.8      5.64

All that was tried on S8:
damper  clamp m  support  damping %  stroke mm  force kN
VD-40       3.3  frame        0.319       18.0      2.16  too little damping, over stroke
VD-40       4.1  frame        0.487       22.3      2.67  too little damping, over stroke
VD-90       3.3  frame        0.651       17.2      4.64  too little damping
VD-90       4.1  frame        0.958       20.8      5.64
