# Reviews

## 2027-01-07, of c300eb9
**No bug found.**

### What was tried
All of it was run through the built program.
- **Physics.** About 48,000 readings were compared with an exact solution written for this review:
  modes up to 30, clamps from next to the anchor to the limit, very weak to seized dampers, very
  soft to rigid supports, the fewest segments, and steps up to the longest. The worst errors were
  1.8% in damping, 1.0% in stroke and 1.1% in force. One run of 150 modes was within 0.6%.
- **Plans.** About 17,000 small jobs with short stock, ratings, supports, twin cables and `fitted`
  were compared with a search of every choice. The cables served, the dampers kept, the stock table,
  the sentences and the exit code all agreed.
- **Input.** Files that were empty, cut short, doubled, linked, in other encodings or the program's
  own report; repeated and misspelled fields; NaN; odd names; wrong `fitted`s; and a time step and a
  clamp at their limits. Each was read or refused as documented. 2,500 jobs with quantities at the
  ends of their range gave no panic and no NaN. A full disk exits with 3.
- **Size.** The README's two large jobs took 1.2 s and 47 s, and 2,000 small cables with 20 kinds of
  damper took 4 s. A job large enough to run out of memory wasn't tried.

### For the owner to decide
These follow README.md or NOTES.md, but could hurt. Each starts from examples/bridge.json.

1. **A stage with almost no tension gets a damper, with no warning.** Set S6's second tension to
   100 kN. The report says `fit VD-40 at 3.6 m`, with 0.639% against 0.6%, and exits with 0. That
   cable weighs 68 kN, and if level would sag about 9.5 m, so the taut string's figures don't apply.
   NOTES.md says that a slack cable is refused, but that's only below 1e-9 kN. Only the README warns
   of sag. Should such a stage be refused, or flagged in the report?
2. **A damper can pass by less than the simulation's error.** Give VD-40 a `max_force_kn` of 22.2.
   It's recommended for S6 at 22.19 kN, and the exact force is 22.21 kN. Or keep only S6, with one
   stage at 4,300 kN, 5 modes and 1.065% required. VD-90 passes at 1.066%, and the exact damping is
   1.063%. The README says to allow 3%, but the report doesn't, and rules 1 to 3 in NOTES.md make no
   exception. Should the program add the margin, or mark a pass that's within it?
3. **A fitted damper that passes can be moved, though the ticket says that it's kept.** Enter VD-90
   at 3.6 m as fitted on S6. The report moves it to S8, gives S6 a VD-40, and says why. That serves
   one more cable, and costs a trip to S6. This is the open question in NOTES.md.
4. **A cable can lose its damper to another, though moving the clamp would have done.** List only
   VD-40, with a stock of 1, fitted on S6 at 2.8 m, and require 0.3% of S8. It fails at 2.8 m and
   would pass at 3.6 m, but goes to S8, and S6 is left bare. One cable is served either way, and
   this way takes work on two. The ticket does say "planned like any other". Should a cable have
   first call on its own damper in such a case?
5. **A slip in the time step runs without a word.** With a `time_step_s` of 1e-5, this 0.02 s job
   takes 8 s. With 1e-9 it had printed nothing when it was stopped at 20 s, and at that rate needs
   about a day. Should a very long run be announced, or refused?

## 2027-01-07, of 8a6646b
A second review, of what the one above left out. **One minor bug found.**

### Bug: with a tiny required damping, the first damper listed is chosen, and not the best
- **Input.** In examples/bridge.json, keep only S6, and set its `required_damping_percent` to 1e-9.
  Someone who has no requirement, and just wants the best damper, could get there: 0 is refused with
  `must be a positive number, from 1e-9 to 1e9`.
- **Right answer.** VD-90 at 3.6 m, with 1.379%. It passes and is in stock, and NOTES.md chooses the
  plan with "the least total of required damping over damping given". The program does choose it at
  0.1, 0.001 and 0.00001.
- **What it did.** `S6: fit VD-40 at 3.6 m`, with 0.752%, and exit code 0. So it does at 1e-7 and
  1e-6. With the dampers listed in reverse, it chooses VD-250, with 0.595%. List first a damper of
  1 kN s/m with a stroke of 100 mm, and it chooses that, with 0.019%.
- **How much it matters.** Little. The damper still meets all that was entered, so none of the rules
  that must always hold is broken, and real requirements are far above these. src/plan.tests allows
  a millionth for each cable, but NOTES.md and README.md make no such exception.

### What was tried
All of it was run through the built program, and nothing else was wrong.
- **The ticket's promise.** 1,500 jobs without `fitted`, of up to 100 cables, got byte for byte the
  `--all` report of the program from before the ticket (cbf9f3f). The 16 given cases pass.
- **Running it again.** Each of those jobs was run with its own plan fitted and its cables and
  dampers shuffled, and everything was kept. Then each was followed through three rounds of changed
  tensions and amplitudes. The numbers of cables served and of dampers kept agreed with a separate
  solver. In 1,935 tries, stocking the damper that `One more would do` names always served one more
  cable, though where several were bare it was often another of them.
- **Physics.** About 19,000 readings, in modes up to 250, were compared with a new exact solution,
  with the frequency and the half-life too. Half were aimed at the hardest spot: the highest modes,
  with the clamp at its limit and a damper near twice the cable's impedance. The worst error was
  1.9%. Rounding adds to that in a small figure, on its safe side: a half-life of 0.42 s is shown as
  0.5.
- **Input and the command.** Names that look like the report's own words, in Chinese and Persian, or
  with quotes and escapes; no dampers; the largest stock; closed input and output; a slow pipe; odd
  file names and arguments; and JSON nested a million deep. One, two and four cores give one report.
- **Size.** 16,000 small cables took 9 s, 2,000 stages 3 s, and 3,000 positions 5 s. Under a memory
  limit, 10^8 and 2^32 segments exit with 102, as the README says. They weren't run without a limit.

### For the owner to decide
These follow README.md or NOTES.md, but could hurt. Each starts from examples/bridge.json. The five
above are still open.

6. **A support that's listed but never used gives a plan for rigid ones, with no warning.** Add a
   `tripod` of 500 kN/m, rated for 10 kN, and forget `clamp_supports`. Both cables get a damper, at
   22 and 30 kN, the exit code is 0, and the report never says `rigid`. On that tripod, nothing
   passes on either cable. Should the report name a support that no cable uses, or say that it took
   every clamp as rigid?
7. **A cable that just misses can be stripped of its damper, though a spare would serve the other.**
   Enter VD-90 at 3.6 m as fitted on S6, and require 1.38% of S6 and 0.6% of S8. S6 has 1.379%, and
   nothing passes on it. The VD-90 goes to S8, so S6 drops to no damping at all, while the VD-250,
   which passes on S8 with 0.745%, stays on the shelf. The report does say that S6 has no damper,
   and exits with 1. Unlike in 4, leaving it up would cost no cable anything that it needs. Should a
   failing damper stay up where its cable gets nothing else, and no other cable needs it?

## 2027-01-07, the owner's answers
All that's above is closed. The bug is fixed, and so are 1, 4, 6 and 7. The owner settled 2, 3 and 5
as the program stood: no margin is added, serving one more cable wins over keeping a damper, and no
run is announced or refused for being long. NOTES.md has the rules.
