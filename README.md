# Stay cable damper placement

While one stay of a bridge is replaced, its neighbors carry a different tension at each stage of the
work, and may shake in the wind. `dampers` is a command that chooses a temporary damper for each of
those cables, says where to clamp it, and tells you the force and stroke to expect.

You describe the work in a JSON file, which is called a *job*. It lists the stages, the cables, the
dampers that you own and the clamp positions that you can reach. The command simulates every damper
at every position, and recommends ones that damp enough, stay within their stroke and force ratings,
and are in stock.

## Running it
From the top of this project, build the command and run it on the example job:

    stet build -o tmp/dampers
    tmp/dampers examples/bridge.json

The report begins with this summary:

    Dampers for 2 of 2 cables, with the worst figures of any mode at any stage:
    cable  damper  clamp m  damping %  required %  stroke mm  force kN
    S6     VD-40       3.6      0.752         0.6       49.6     22.19
    S8     VD-90       4.1      1.002         0.9       36.2     29.65

It goes on to show how much of the stock is used, and how each mode of each cable behaves at each
stage. If a cable gets nothing, the report says which damper to order, or shows the nearest miss.
Add `--all` to list everything that was tried. To read the job from standard input, give `-` in
place of the file.

| Exit code | Meaning |
|-|-|
| 0 | Every cable has a damper. |
| 1 | At least one cable has none. |
| 2 | The job was refused, and the message says why. |
| 3 | The report couldn't be written. |
| 102 | Memory ran out. |
| 141 | The report's reader went away, as after `\| head`. |

## Before you rely on it
The cable is simulated as an ideal taut string, with no sag, bending stiffness or damping of its
own. **Sag, bending stiffness and any give that you don't list can all leave a real cable with less
damping than the report shows,** so allow for them in the damping that you require.

No margin is added for the simulation's own error either. **Allow 3% for that, in damping, stroke
and force.**

## Writing a job
Start from a copy of one of the examples:
- [examples/bridge.json](examples/bridge.json) is a plain job with two cables.
- [examples/supports.json](examples/supports.json) adds supports and force ratings.
- [examples/fitted.json](examples/fitted.json) is the plain job again, once its dampers are up.

### The job

| Field | Meaning |
|-|-|
| `stages` | The names of the work stages. |
| `modes` | The highest mode of vibration to test. Every mode from 1 to this one is tested. |
| `cables` | The cables that need a damper. Leave out the one that's being replaced. |
| `dampers` | The kinds of damper to try. |
| `supports` | Optional. The struts or tripods that a damper may stand on. A job that lists any is refused unless at least one cable has `clamp_supports`. |
| `segments` | Optional. How many links the simulated cable has. It needs at least 20 for each mode, and by default has at least 100. Ten times as many take 100 times as long. |
| `time_step_s` | Optional. The simulation's time step. It's refused if a wave would cross more than one segment in it, at the highest tension. By default each simulation takes 90% of its own limit. A step that's 1,000 times shorter takes 1,000 times as long. |

### A cable

| Field | Meaning |
|-|-|
| `name` | What the report calls it. |
| `length_m`, `mass_kg_per_m` | Its length, and the mass of each meter. |
| `tensions_kn` | Its tension at each stage. None may be below five times the cable's weight, since a slack cable is nothing like the one that's simulated. The weight is 9.81 × `mass_kg_per_m` × `length_m` / 1000 kN. |
| `clamp_positions_m` | The distances from the anchor that you can reach. None may be over 0.4 × `length_m` / (`modes` + 1), since farther out the modes can't be measured apart. |
| `amplitude_mm` | How far the wind swings the cable to either side, at its widest point. Stroke and force are in proportion to it. |
| `required_damping_percent` | The least damping ratio that will do. 0.5% is a logarithmic decrement of about 0.031. |
| `clamp_supports` | Optional. The name of a support for each position, in order. List a position again to try it with another support. Without this field, every position is on `rigid`. |
| `fitted` | Optional. The damper that's on the cable already. See [Running it again](#running-it-again). |

### A damper

| Field | Meaning |
|-|-|
| `name` | What the report calls it. |
| `coefficient_kn_s_per_m` | Its viscous coefficient. The damper is taken to be linear. |
| `stroke_mm` | How far it can travel, **from end to end.** |
| `stock` | How many you own, whether or not they're fitted. |
| `max_force_kn` | Optional. The force that it's rated for. |

### A support

| Field | Meaning |
|-|-|
| `name` | What `clamp_supports` and the report call it. |
| `stiffness_kn_per_m` | Its stiffness. |
| `max_force_kn` | Optional. The force that it's rated for. |

A support is simulated as a weightless linear spring in series with the damper. So both carry the
same force, and the stroke is the damper's own travel, without the support's. Supports have no
stock. One named `rigid` is always available, and has no give and no force limit.

## How it chooses
Each mode is shaken at its own frequency and let go, and its damping comes from how fast the cable
then loses energy. A damper *passes* at a position if it gives the required damping, and stays
within its stroke and the force ratings, in every tested mode at every stage. The stock is then
shared out so that as many cables as possible get a damper that passes.

On four cores, 20 cables with 6 stages, 5 modes, 4 dampers and 8 positions take under 2 seconds.
With 20 modes they take about 50.

## Running it again
Once dampers are up, you may want to run the job again with the tensions that you've measured. Tell
the command what's on each cable:

    "fitted": {"damper": "VD-40", "clamp_position_m": 3.6}

Add a `support` if it isn't on `rigid`. Both names have to be spelled exactly, and the position and
support have to be one of that cable's listed pairs. No more of a kind can be fitted than its
`stock`.

A fitted damper that still passes is marked `kept`, even if another damper or position would damp
more. There's one exception. If keeping them all would leave more cables without a damper, as few as
will do are moved, and their cables get another kind. The report says of each that it `passes, but
another cable needs it`.

A fitted damper that fails has its faults named. It may be moved along its cable, go to another
cable, or be left up if its own cable gets nothing else. One that's left up isn't recommended or
`kept`, and doesn't count in `used`. So you can leave up as many of a kind as `in stock` is over
`used`.

A cable is *stripped* if it has a fitted damper, is recommended none, and has to give that one up
because no other of its kind is free. Of the plans that serve the most cables and keep the most
dampers, you get one that strips the fewest.

## What's proved
In short, the choice of dampers and the checks on a job are proved, and the physics is only tested.
The proofs take the simulation's readings as given. They begin once the JSON has been decoded, and
end with the plan, before it's printed. They don't say that a run finishes, or that it can't stop
with an internal error. Below, a kept damper counts as recommended.

**The plan is within your limits.**
- In the simulation, a recommended damper passes, with stroke and force scaled to its own cable's
  amplitude.
- Its position and support are a pair that you listed.
- No more dampers are assigned than are in stock.

**No other plan does better.**
- Every damper is tried at every listed pair of position and support.
- No other choice among those that pass would serve more cables from your stock.
- None that serves as many would keep more dampers.
- None that serves and keeps as many would strip fewer cables, provided that you leave up the
  failing dampers that the stock allows.

**`kept` means what it says.**
- A recommended damper is marked as kept if, and only if, it's the one that you entered for that
  cable, at that position and on that support.
- A fitted damper that passes is never moved to another position or support on its own cable.

**A job that's accepted is within the simulation's limits.**
- No wave crosses more than one segment in the time step that you give, on any cable at any stage.
- No tension is below five times its cable's weight.
- Those two limits hold to one part in 10^12. A step or a tension that's within its limit, or right
  at it, is never called too long or slack.
- No clamp is too far out, and there are enough segments. That these two limits are the ones in the
  tables above is only tested.

**A job that's accepted is complete, and is the one that you entered.**
- It has your stages, modes, cables, dampers, supports, segments and time step.
- It has a stage and a cable, and each cable has a clamp position.
- No two stages, cables, dampers or supports share a name, and no support is named `rigid`.
- Each position is on `rigid` or on one of your supports. If you list a support, some cable has
  `clamp_supports`.
- What's fitted is one of your dampers, at one of its cable's listed pairs, and within the stock.

## What's only tested
- **The simulation.** Damping, frequency, stroke and force agree with the exact solution for a taut
  string to 3%, on supports from rigid to very soft. The error may be on either side. The simulated
  cable loses just the energy that the damper absorbs. The tests cover modes 1 to 10, and a sample
  up to 100. Higher modes are accepted, but have only been tried by hand: modes 200, 800 and 1,000
  were within 3%, and so were 200 and 500 on supports.
- **What each simulation is given.** Tests check that it uses the right cable, damper, position,
  support and time step, and converts their units rightly. They compare generated jobs with the
  exact solution, and one job with the usual design formulas. Stroke and force are proved never to
  treat one of your supports as rigid, but damping isn't.
- **The choice among plans that serve, keep and strip as many.** A damper that isn't kept goes where
  it damps most, or on the first listed pair in a tie. The stock is shared to leave the most damping
  to spare. Small plans are compared with a search of every choice, for requirements down to 1e-9%,
  and larger ones with a library's answer.
- **A cable whose passing damper is moved.** Tests check that it gets another kind.
- **The report and the exit code.** The report is compared with a plain model of it, including the
  support that it names, the nearest miss and what it says of a fitted damper.
- **Reading a job.** Tests cover decoding the JSON, which names count as the same, and that a sound
  job is accepted. They also check that a refusal suggests a time step or a clamp position that
  works, or rightly says that none does.

`stet prove --thorough` runs the proofs, and `stet test --thorough --scripts` runs the tests.
[NOTES.md](NOTES.md) has the finer rules.
