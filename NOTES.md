# Notes

## Open questions about the spec
The spec is a short brief, so these were decided here. All but 4 and 6 change what is recommended.

1. **How hard does the wind shake a cable?** Stroke and force depend on it, and the spec doesn't
   say. The contractor enters an amplitude for each cable, and every mode is taken to reach it.
2. **Is a damper's stroke measured from the middle, or from end to end?** From end to end. Someone
   who enters a catalog's "± 25 mm" as 25 then errs on the safe side.
3. **May a damper move between stages?** No. Each cable keeps one damper at one position for the
   whole job, so a damper in stock serves one cable.
4. **In what unit is the required decay?** It's a damping ratio, in percent of critical damping, and
   each cable has its own.
5. **Should a damper have to pass by a margin?** It doesn't, since the spec goes by what the chain
   measures. But the chain can show about 2% more damping, or 1% less stroke, than an exact cable.
   Take 100 m of 50 kg/m at 2,000 kN, 5 modes, and 25 kN·s/m at 6.5 m. It reads 2.623% and is
   recommended where 2.62% is required, though the exact figure is 2.599%. A margin of 3% would stop
   that, and would turn down some dampers that are just good enough.
6. **Should a job that's too large to run be refused?** It isn't, since the spec gives no size. Time
   goes with the square of `segments`, and with 1 / `time_step_s`. A job of 8 simulations takes 15
   seconds with 16,000 segments, and would take about an hour with a step of 1e-9 s. It prints
   nothing meanwhile. With billions of segments it runs out of memory. The alternative is a limit on
   the work, or a warning with an estimate.
7. **Should one clamp that's too far out refuse the whole job?** It does. The limit is 0.4 × length
   / (`modes` + 1), which is 3.6% of the length for 10 modes and 1.9% for 20, so a real clamp can be
   past it. The alternative is to skip that position and say so.

## Rules that must always hold
1. A damper that's recommended makes every tested mode die away as fast as I required, at every
   stage.
2. A damper that's recommended never runs out of stroke, in any tested mode at any stage.
3. I'm never told to fit more dampers of a kind than I have.
4. A time step that's too long for the highest tension is refused, and no other is, within the
   range that every quantity has.
5. The decay, force and stroke that I'm shown are those of a taut cable, to 3%, and not artifacts of
   the simulation.
6. As many cables get a damper as my stock allows, and I'm told of each one that doesn't.

## Other rules that a user would notice
- A reading exactly at the required damping, or exactly at the stroke, passes. No margin is added.
- A time step or a clamp position that's exactly at its limit is accepted. To allow for rounding, so
  is one that's over by up to one part in 10^13.
- Each kind of damper is placed where its weakest mode, at its worst stage, is damped most.
- Of the plans that serve the most cables, the one with the most to spare is chosen: the least total
  of required damping over damping given. So when stock is short, it's usually the hardest cables
  that go without.
- A damper with a stock of 0 is still tried, so that the report can say what to order.
- The nearest miss is the trial that misses the worse of its two limits by the smallest factor.
- Damping is printed rounded down, and stroke, force and half-life rounded up.
- Every quantity lies between 1e-9 and 1e9 of its unit, so a slack cable is refused. `modes` is at
  most 65,535 and `segments` at most 2^32, which are both far more than could be run.
- A job needs a stage and a cable, and each cable a clamp position. An unknown field is refused.
- Two stages, cables or dampers can't have the same name. Case, the kind or width of a space, and
  characters that can't be seen don't make a name different. Letters of two alphabets that look
  alike, such as a Latin and a Cyrillic A, do.
