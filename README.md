# Stay cable damper placement

While one stay of a bridge is replaced, its neighbors carry a different tension at each stage, and
may shake in the wind. `dampers` simulates each of them with every damper at every clamp position
that you list, on the support that it would have there. It recommends one damper, position and
support for each cable, within your stock and your equipment's force ratings, and tells you the
force and stroke to expect.

    stet build -o tmp/dampers
    tmp/dampers examples/bridge.json

The report begins like this, and goes on to the stock, and each mode of each cable at each stage.

    Dampers for 2 of 2 cables, with the worst figures of any mode at any stage:
    cable  damper  clamp m  damping %  required %  stroke mm  force kN
    S6     VD-40       3.6      0.752         0.6       49.6     22.19
    S8     VD-90       4.1      1.002         0.9       36.2     29.65

If a cable gets nothing, the report says which damper to order, or shows the nearest miss. `--all`
also lists all that was tried, and `-` reads the job from standard input. The exit code is 0 if
every cable has a damper, 1 if one hasn't, 2 if the job is refused and 3 if the output was lost.
It's 141 if the output's reader has gone, as after `| head`, and 102 if memory was refused.

## Running it again
Once dampers are up, say so with each cable's `fitted`, as [this job](test/cases/kept.json) does.
One that still passes is marked `kept`, even if another damper or position would damp more. One
that doesn't has its faults named, and may be moved along its cable or go to another.

There's one exception. If keeping them all would leave more cables without a damper, as few as will
do are moved, and their cables get another kind. The report says of each that it `passes, but
another cable needs it`.

A cable is *stripped* if it has a fitted damper, is recommended none, and has to give that one up
because no other of its kind is free. Of the plans that serve the most cables and keep the most
dampers, you get one that strips the fewest. A failing damper that's left up isn't recommended or
`kept`, and doesn't count in `used`. So you can leave up as many of a kind as `in stock` is over
`used`.

## The job
A job is a JSON file, such as [examples/bridge.json](examples/bridge.json). For one with supports
and ratings, see [this job](test/cases/short_stock.json) and [its
report](test/cases/short_stock.out).

| Field | Meaning |
|-|-|
| `stages` | The names of the work stages. |
| `modes` | Modes 1 to this one are tested. |
| `dampers` | Each has a `name`, a viscous `coefficient_kn_s_per_m`, a `stroke_mm` **from end to end**, a `stock` of all that you own, fitted or not, and optionally a `max_force_kn`. |
| `supports` | Optional. The struts or tripods that a damper may stand on. Each has a `name`, a `stiffness_kn_per_m`, and optionally a `max_force_kn`. They have no stock. A job that lists any is refused unless at least one cable has `clamp_supports`. |
| `cables` | Each has a `name`, a `length_m`, a `mass_kg_per_m` and the next six. Leave out the cable that's being replaced. |
| `tensions_kn` | One for each stage. None may be below five times the cable's weight, which is 9.81 × `mass_kg_per_m` × `length_m` / 1000 kN, since a slack cable is nothing like the one that's simulated. |
| `clamp_positions_m` | Distances from the anchor that can be reached. None may be over 0.4 × length / (`modes` + 1), since farther out the modes can't be measured apart. |
| `clamp_supports` | Optional. The name of a support for each position, in order. List a position again to try it with another support. `rigid` is always available, and has no give and no force limit. Without this field, the cable is on `rigid` everywhere. |
| `amplitude_mm` | How far the wind swings the cable to either side, at its widest point. Stroke and force are in proportion to it. |
| `required_damping_percent` | The least damping ratio. 0.5% is a logarithmic decrement of about 0.031. |
| `fitted` | Optional. What's on the cable already: a `damper` by its exact name, a `clamp_position_m`, and a `support`, which is `rigid` if it's left out. The position and support have to be one of the cable's listed pairs, and no more of a kind can be fitted than its `stock`. |
| `segments` | Optional. The links in the chain of masses: at least 20 for each mode, and by default at least 100. Ten times as many take 100 times as long. |
| `time_step_s` | Optional. It's refused if a wave would cross more than one segment in it, at the highest tension. By default each simulation takes 90% of its own limit. A step that's 1,000 times shorter takes 1,000 times as long. |

## How it measures
Each mode is shaken at its own frequency and let go. Its damping comes from how fast the cable then
loses energy. On four cores, 20 cables with 6 stages, 5 modes, 4 dampers and 8 positions take under
2 seconds. With 20 modes they take about 50.

The cable is an ideal taut string, with no sag, bending stiffness or damping of its own, and the
damper is linear. A support is a weightless linear spring in series with the damper, so both carry
the same force, and the stroke is the damper's own travel. **Sag, bending stiffness and any give
that you don't list can all leave a real cable with less damping than this,** so allow for them in
the damping that you require. No margin is added for the simulation's own error either, so allow 3%
for that, in damping, stroke and force.

## What's proved, and what isn't
The proofs take the simulation's readings as given. They begin once the JSON has been decoded, and
end with the plan, before it's printed. They don't say that a run finishes, or that it can't stop
with an internal error.

Proved of every plan, where a kept damper counts as recommended:
- In the simulation, a recommended damper gives the required damping, and stays within its stroke,
  its force rating and its support's. That holds for every tested mode at every stage, with stroke
  and force scaled to that cable's own amplitude.
- Its position and support are a pair that you listed.
- No more dampers are assigned than are in stock.
- Every damper is tried at every listed pair. No other choice among those that pass would serve more
  cables from your stock.
- None that serves as many would keep more dampers. None that serves and keeps as many would strip
  fewer cables, provided that you leave up the failing dampers that the stock allows.
- A recommended damper is marked as kept if, and only if, it's the one that you entered for that
  cable, at that position and on that support.
- A fitted damper that passes is never moved to another position or support on its own cable.

Proved of every job that's accepted:
- It has the stages, modes, cables, dampers, supports, segments and time step that you entered.
- If you give a time step, no wave crosses more than one segment in it (to one part in 10^12), on
  any cable at any stage. A step that's within that limit, or right at it, is never called too long.
- No tension is below five times its cable's weight (to one part in 10^12), so no slack cable is
  recommended a damper. A tension that's over that limit, or right at it, is never called slack.
- It has a stage and a cable. No two of its stages, cables, dampers or supports share a name, and
  none of your supports is named `rigid`.
- Each cable has a clamp position, and each position is on `rigid` or on one of your supports. If
  you list a support, some cable has `clamp_supports`.
- No clamp is too far out, and there are enough segments. That those two limits are the ones given
  above is only tested.
- What's fitted is one of your dampers, at one of that cable's listed pairs. No more of a kind are
  fitted than its stock.

Only tested:
- The simulation itself. Damping, frequency, stroke and force agree with the exact solution for a
  taut string to 3%, on supports from rigid to very soft, and the error may be on either side.
  That's tested in modes 1 to 10, and in a sample of higher ones up to 100. Higher modes are
  accepted, but the tests don't reach them. (Runs by hand of modes 200, 800 and 1,000 were within 3%
  too, and so were 200 and 500 on supports.) The chain loses just the energy that the damper
  absorbs.
- That each simulation uses the right cable, damper, position, support and time step, and the
  conversion to and from real units. (Stroke and force are proved never to treat one of your
  supports as rigid, but damping isn't.) Generated jobs' readings and recommendations are compared
  with the exact solution, and one job's readings with the usual design formulas.
- That a cable gets another kind if a fitted damper that passes is taken off it.
- That a damper that isn't kept goes where it damps most, or on the first listed pair in a tie, and
  that the stock is shared to leave the most damping to spare. Small plans are compared with a
  search of every choice, for requirements down to 1e-9%, and larger ones with a library's answer.
- The printed report, including the support that it names, the nearest miss and what it says of a
  fitted damper. It's compared with a plain model of it.
- The exit code.
- Decoding the JSON, and which names count as the same.
- That a sound job is accepted, and that a refusal suggests a time step or clamp position that
  works, or rightly says that none does.
