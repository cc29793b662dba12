# Notes

## Open questions about the spec
None.

## Rules that must always hold
1. In the simulation's readings, a damper that's recommended makes every tested mode die away as
   fast as I required, at every stage, on the very support that the report names.
2. In those readings, a damper that's recommended never runs out of stroke on that support, in any
   tested mode at any stage.
3. In those readings, a damper that's recommended never puts more force on itself or its support
   than either is rated for, in any tested mode at any stage.
4. I'm never told to fit more dampers of a kind than I have.
5. A time step that's too long for the highest tension is refused, and no other is, within the
   range that every quantity has.
6. The decay, force and stroke that I'm shown are those of a taut cable with that damper and
   support, to 3%, however soft or stiff the support. They aren't artifacts of the simulation.
7. As many cables get a damper as my stock and the ratings allow, and I'm told of each one that
   doesn't.
8. I'm told to keep a damper only if it's the one that I entered for that cable, at that position
   and on that support.
9. No damper is recommended for a cable that's slack at any stage.
10. No plan that serves as many cables, and keeps as many dampers, strips fewer cables than mine. A
    cable is stripped if it has a fitted damper, is recommended none, and has to give that one up
    because no other of its kind is free.

## Other rules that a user would notice
- Every mode is taken to reach the cable's amplitude.
- Each cable keeps one damper, position and support for the whole job, so a damper in stock serves
  one cable. Supports have no stock.
- A support is a weightless linear spring in series with the damper, so both carry the same force.
  Stroke is the damper's own travel, without the support's movement.
- A reading exactly at the required damping, the stroke or a force rating passes. No margin is
  added.
- A time step or a clamp position that's exactly at its limit is accepted. To allow for rounding, so
  is one that's over by up to one part in 10^13. Neither limit depends on the support. A tension
  has the same allowance under its limit.
- One clamp that's too far out refuses the whole job, and so does one slack cable. The refusal names
  the first such cable, and the first stage at which it's slack.
- A refusal only suggests a time step or a clamp position that's accepted. If there's none, it says
  `no time step is short enough` or `no clamp position is near enough`. The second adds `unless you
  test fewer modes`, if that would do for the position that was entered.
- Every damper is tried at every listed pair of position and support. Unless it's kept, each kind
  goes on the passing pair where its weakest mode, at its worst stage, is damped most. The first
  listed wins a tie.
- Of the plans that serve the most cables, those that keep the most fitted dampers come first, and
  then those that strip the fewest cables. Of those, the one with the most to spare is chosen: the
  least total of required damping over damping given. The total is exact, so that decides however
  little is required. When stock is short, it's usually the hardest cables that go without.
- So a fitted damper that passes is kept, even where another damper or position would damp more,
  unless rule 7 needs it elsewhere. Then its cable always gets another kind. Nothing else moves it,
  not even two cables' gains together, or saving a cable from being stripped.
- A fitted damper that fails is shared with the rest, if its cable gets another. If not, it's left
  up while the stock allows. Then it isn't recommended, isn't `kept` and doesn't count in `used`,
  and the report doesn't say whether it stays.
- A kept damper counts in `used`. Its row in the summary ends with `kept`, and its sentence has
  `keep` in place of `fit`.
- A fitted damper that isn't kept gets a line just before its cable's sentence. That says that it
  `won't do`, with the faults that `--all` gives, or that it `passes, but another cable needs it`.
- A damper with a stock of 0 is still tried, so that the report can say what to order. It offers
  only what passes.
- The nearest miss is the trial that misses the worst of all its limits by the smallest factor. For
  a rating, that's force over rating.
- If any cable has `clamp_supports`, the summary and every `--all` table have a `support` column,
  with `-` for a cable that gets no damper. Sentences name any support but `rigid`.
- A row's faults come in this order: too little damping, over stroke, over damper force, over
  support force.
- Damping is printed rounded down, and stroke, force and half-life rounded up.
- Every quantity lies between 1e-9 and 1e9 of its unit. `modes` is at most 65,535 and `segments` at
  most 2^32, which are both far more than could be run. No run is announced or refused for
  being long.
- A job needs a stage and a cable, and each cable a clamp position. An unknown field is refused.
- `clamp_supports` is refused unless it has a name for each position, even if it's empty, and each
  is spelled exactly as `rigid` or a support's name is. A support that no cable uses is fine, so
  long as some cable has `clamp_supports`, even with only `rigid`. One that's `null` is left out.
- `fitted` is refused unless its damper is spelled exactly as one of the job's is, and its position
  and support are exactly one of that cable's listed pairs. So is a job with more of a kind fitted
  than its `stock`, whether or not they pass. A `fitted` or a `support` that's `null` is left out.
- Two stages, cables, dampers or supports can't have the same name, and no support can be named
  `rigid`. Case, the kind or width of a space, and characters that can't be seen don't make a name
  different. Letters of two alphabets that look alike, such as a Latin and a Cyrillic A, do.
