# Reviews

## 2027-01-07, of c300eb9
**No bug found.**

### What was tried
All of it was run through the built program.
- **Physics.** About 48,000 readings were compared with an exact solution written for this review:
  modes up to 30, clamps from next to the anchor to the limit, very weak to seized dampers, very
  soft to rigid supports, the fewest segments, and steps up to the longest. The worst errors were
  1.8% in damping, 1.0% in stroke and 1.1% in force. One run of 150 modes was within 0.6%.
- **Plans.** About 17,000 small jobs with short stock, ratings, supports, twin cables and `fitted`
  were compared with a search of every choice. The cables served, the dampers kept, the stock table,
  the sentences and the exit code all agreed.
- **Input.** Files that were empty, cut short, doubled, linked, in other encodings or the program's
  own report; repeated and misspelled fields; NaN; odd names; wrong `fitted`s; and a time step and a
  clamp at their limits. Each was read or refused as documented. 2,500 jobs with quantities at the
  ends of their range gave no panic and no NaN. A full disk exits with 3.
- **Size.** The README's two large jobs took 1.2 s and 47 s, and 2,000 small cables with 20 kinds of
  damper took 4 s. A job large enough to run out of memory wasn't tried.

### For the owner to decide
These follow README.md or NOTES.md, but could hurt. Each starts from examples/bridge.json.

1. **A stage with almost no tension gets a damper, with no warning.** Set S6's second tension to
   100 kN. The report says `fit VD-40 at 3.6 m`, with 0.639% against 0.6%, and exits with 0. That
   cable weighs 68 kN, and if level would sag about 9.5 m, so the taut string's figures don't apply.
   NOTES.md says that a slack cable is refused, but that's only below 1e-9 kN. Only the README warns
   of sag. Should such a stage be refused, or flagged in the report?
2. **A damper can pass by less than the simulation's error.** Give VD-40 a `max_force_kn` of 22.2.
   It's recommended for S6 at 22.19 kN, and the exact force is 22.21 kN. Or keep only S6, with one
   stage at 4,300 kN, 5 modes and 1.065% required. VD-90 passes at 1.066%, and the exact damping is
   1.063%. The README says to allow 3%, but the report doesn't, and rules 1 to 3 in NOTES.md make no
   exception. Should the program add the margin, or mark a pass that's within it?
3. **A fitted damper that passes can be moved, though the ticket says that it's kept.** Enter VD-90
   at 3.6 m as fitted on S6. The report moves it to S8, gives S6 a VD-40, and says why. That serves
   one more cable, and costs a trip to S6. This is the open question in NOTES.md.
4. **A cable can lose its damper to another, though moving the clamp would have done.** List only
   VD-40, with a stock of 1, fitted on S6 at 2.8 m, and require 0.3% of S8. It fails at 2.8 m and
   would pass at 3.6 m, but goes to S8, and S6 is left bare. One cable is served either way, and
   this way takes work on two. The ticket does say "planned like any other". Should a cable have
   first call on its own damper in such a case?
5. **A slip in the time step runs without a word.** With a `time_step_s` of 1e-5, this 0.02 s job
   takes 8 s. With 1e-9 it had printed nothing when it was stopped at 20 s, and at that rate needs
   about a day. Should a very long run be announced, or refused?
