# Notes

## Open questions about the spec
The spec is a short brief, so these were decided here. The first three change what is recommended.

1. **How hard does the wind shake a cable?** Stroke and force depend on it, and the spec doesn't
   say. The contractor enters an amplitude for each cable, and every mode is taken to reach it.
2. **Is a damper's stroke measured from the middle, or from end to end?** From end to end. Someone
   who enters a catalog's "± 25 mm" as 25 then errs on the safe side.
3. **May a damper move between stages?** No. Each cable keeps one damper at one position for the
   whole job, so a damper in stock serves one cable.
4. **In what unit is the required decay?** It's a damping ratio, in percent of critical damping, and
   each cable has its own.

## Rules that must always hold
1. A damper that's recommended makes every tested mode die away as fast as I required, at every
   stage.
2. A damper that's recommended never runs out of stroke, in any tested mode at any stage.
3. I'm never told to fit more dampers of a kind than I have.
4. A time step that's too long for the highest tension is refused, and no other is.
5. The decay, force and stroke that I'm shown are those of a taut cable, and not artifacts of the
   simulation.
6. As many cables get a damper as my stock allows, and I'm told of each one that doesn't.
