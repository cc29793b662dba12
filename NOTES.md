# Notes

## Open questions about the spec
None.

## Rules that must always hold
1. In the simulation's readings, a damper that's recommended gives the damping that I required,
   never runs out of stroke, and never puts more force on itself or its support than either is rated
   for. That's in every tested mode at every stage, on the very support that the report names.
2. The decay, force and stroke that I'm shown are those of a taut cable with that damper and
   support, to 3%, however soft or stiff the support. They aren't artifacts of the simulation.
3. I'm never told to fit more dampers of a kind than I have.
4. As many cables get a damper as my stock and the ratings allow, and I'm told of each one that
   doesn't. No plan that serves as many, and keeps as many dampers, strips fewer cables than mine.
5. I'm told to keep a damper only if it's the one that I entered for that cable, at that position
   and on that support.
6. A time step that's too long for the highest tension is refused, and no other is, within the range
   that every quantity has.
7. No damper is recommended for a cable that's slack at any stage.

## Other rules that a user would notice
SPEC.md and README.md give the rest.

### The plan
- Every mode is taken to reach the cable's amplitude.
- Each cable has one damper, position and support for the whole job, so a damper in stock serves one
  cable.
- A reading exactly at the required damping, the stroke or a force rating passes.
- Where a damper damps most is judged by its weakest mode, at its worst stage.
- The plan with the most to spare has the least total of required damping over damping given. The
  total is exact, so it decides however little is required. When stock is short, it's usually the
  hardest cables that go without.
- Of two cables that are alike, the first listed gets the last damper, even if the other has a
  failing one fitted, unless another plan strips fewer cables.
- A fitted damper that passes is moved only to serve more cables. Neither two cables' gains
  together, nor saving a cable from being stripped, will move it.

### The report
- A kept damper counts in `used`. Its row in the summary ends with `kept`, and its sentence has
  `keep` in place of `fit`.
- A fitted damper that isn't kept gets a line just before its cable's sentence. If it fails, that
  says that it `won't do`, with the faults that `--all` gives, but not whether it stays up.
- A damper with a stock of 0 is still tried, so that the report can say what to order. It offers
  only what passes.
- The nearest miss is the trial that misses the worst of all its limits by the smallest factor. For
  a rating, that's force over rating.
- If any cable has `clamp_supports`, the summary and every `--all` table have a `support` column,
  with `-` for a cable that gets no damper. Sentences name any support but `rigid`.
- A row's faults come in this order: too little damping, over stroke, over damper force, over
  support force.
- Damping is printed rounded down, and stroke, force and half-life rounded up.

### Refusals
- Every quantity lies between 1e-9 and 1e9 of its unit. `modes` is at most 65,535 and `segments` at
  most 2^32, which are both far more than could be run. No run is announced or refused for being
  long.
- An unknown field is refused. An optional one that's `null` is left out.
- Case, the kind or width of a space, and characters that can't be seen don't make a name different
  from another, or from `rigid`. Letters of two alphabets that look alike, such as a Latin and a
  Cyrillic A, do.
- `clamp_supports` needs a name for each position, even if it's empty, and each has to be spelled
  exactly. A support that no cable uses is fine, so long as some cable has `clamp_supports`, even
  with only `rigid`.
- To allow for rounding, a time step, a clamp position or a tension may be past its limit by one
  part in 10^13. No limit depends on the support.
- One mistake refuses the whole job, and only the first that's found is reported, in the order of
  `accept` in src/job_checks.stet. A far clamp's or a slack cable's refusal names the first such
  cable, and the first stage at which it's slack.
- If no time step or clamp position would be accepted, the refusal says `no time step is short
  enough` or `no clamp position is near enough`. The second adds `unless you test fewer modes`, if
  that would do for the position that was entered.
