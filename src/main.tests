// These tests run the real main on a simulated machine.
import json
import server/scenarios { CommandResult, run_command, start_command }
import ./job { Cable, JobFile, Support }
import ./samples { one_cable, sample }

// Its figures are checked against the design formulas in trial.tests.
const one_cable_report: Str = embed "../test/one_cable.out"

fn with_tool(scene: fn()) {
  scenarios.run(main, autostart: false, files: [("job.json", one_cable)], scene)
}

fn run_job(file: JobFile) -> CommandResult { run_command("-", input: json.encode(file)) }

test "a job is read from a file or from standard input" with scenarios {
  with_tool(() => {
    expect run_command("job.json") == CommandResult { stdout: one_cable_report }
    expect run_command("-", input: one_cable) == CommandResult { stdout: one_cable_report }
  })
}

test "--all adds what else was tried, and why it failed" with scenarios {
  with_tool(() => {
    tried = """
      All that was tried on C1:
      damper  clamp m  damping %  stroke mm  force kN
      D100          1      0.236       11.3      8.81  too little damping
      D100          3      1.277       21.2     16.97
      """
    expect run_command("job.json --all")
      == CommandResult { stdout: "{one_cable_report}\n{tried}\n" }
  })
}

test "a cable that's left out by the stock is named, with what would do" with scenarios {
  var file = sample
  file.dampers[0].stock = 0
  with_tool(() => {
    ran = run_job(file)
    expect ran.exit_code == 1 and ran.stdout.starts_with("Dampers for 0 of 1 cable,")
    expect ran.stdout.contains("\nC1     NONE ")
    expect ran.stdout.ends_with(
      "\nC1: NO DAMPER is left in stock for it. One more would do: D100 at 3 m.\n"
    )
  })
}

test "the exit code is 1 if any cable is left out, wherever it is in the job" with scenarios {
  required_percents = [each(1.0, 9.0), each(1.0, 9.0), each(1.0, 9.0)]
  var file = sample
  file.dampers[0].stock = 3
  file.cables = List.filled_by(3, index => {
    Cable {
      ..sample.cables[0],
      name: "C{index}",
      required_damping_percent: required_percents[index],
    }
  })

  with_tool(() => {
    ran = run_job(file)
    expect ran.stdout.count("NO DAMPER") == required_percents.count(percent => percent == 9.0)
    expect ran.exit_code == if required_percents.has(9.0) { 1 } else { 0 }
  })
}

test "a cable that nothing suits gets the nearest miss, with its faults marked" with scenarios {
  var file = sample
  file.dampers[0].stroke_mm = 17.0
  file.cables[0].required_damping_percent = 1.3
  with_tool(() => {
    ran = run_job(file)
    expect ran.exit_code == 1
    expect ran.stdout.contains("\nC1: NO DAMPER passes. The nearest miss is D100 at 3 m.\n")
    expect ran.stdout.contains(" 4.45\n") and ran.stdout.contains(" 16.97  over stroke\n")
    expect ran.stdout.contains(" 11.50  too little damping, over stroke\n")
  })
}

test "a job that lists no dampers says so" with scenarios {
  with_tool(() => {
    ran = run_job(JobFile { ..sample, dampers: [] })
    expect ran.exit_code == 1 and ran.stdout.ends_with("\nC1: NO DAMPER is listed in the job.\n")
  })
}

fn expect_refusal(source: Str, reason: Str) {
  with_tool(() => {
    expect run_command("-", input: source)
      == CommandResult { exit_code: 2, stderr: "dampers: {reason}\n" }
  })
}

test "a refused job prints its reason, and no report" with scenarios {
  (source, reason) = each(
    (
      json.encode(JobFile { ..sample, time_step_s: 0.011 }),
      `cable C1: a time step of 0.011 s is too long for 3125 kN, in stage "during": `
        + "use 0.01 s or less",
    ),
    (`{"stages": ["a"], "dampers": [], "cables": []}`, `"modes": is needed`),
  )

  expect_refusal(source, reason)
}

test "a missing file or argument is refused" with scenarios {
  with_tool(() => {
    expect run_command("x")
      == CommandResult { exit_code: 2, stderr: "dampers: \"x\": no such file or folder\n" }
    expect run_command("").exit_code == 2
  })
}

test "a time step or a clamp that's right at its limit is simulated" with scenarios {
  var hasty = JobFile { ..sample, modes: 1, segments: none, time_step_s: 0.00205 }
  hasty.cables[0].length_m = 41.0
  hasty.cables[0].tensions_kn = [2000.0, 2000.0]

  var far_out = JobFile { ..sample, modes: 1 }
  far_out.cables[0].length_m = 34.3
  far_out.cables[0].clamp_positions_m = [6.86]

  with_tool(() => {
    ran = run_job(hasty)
    expect ran.exit_code == 0 and ran.stdout.contains("\nC1: fit D100 at 3 m from the anchor.\n")
    expect run_job(far_out).stdout.contains(" D100 at 6.86 m")
  })
}

test "a reader that goes away ends the tool with 141" with scenarios {
  with_tool(() => {
    process = start_command("job.json")
    process.close_output()
    expect process.wait_for_exit(1m) == 141
  })
}

// The owner's jobs and their reports. The figures are the exact cable's, which 400 segments match
// to the last digit.
const cases = embed "../test/cases/"

fn case_file(name: Str) -> Text {
  (_, contents) = cases.first_where(file => file.0 == name) else panic("the case exists")
  contents.utf8_lossy()
}

fn expect_report(name: Str, exit_code: u8, options: Str = "") {
  with_tool(() => {
    expect run_command("- {options}", input: case_file("{name}.json"))
      == CommandResult { exit_code, stdout: case_file("{name}.out") }
  })
}

test "a damper and its support are chosen together, within their ratings" with scenarios {
  expect_report(each("soft_tripod", "tied_supports", "rated_damper"), 0, "--all")
}

// S9's tension is exactly five times its weight, and no cable uses the tripod.
test "a tiny requirement gets the best damper that's left, beside an ordinary one" with scenarios {
  expect_report("tiny_requirement", 0)
}

test "the report says why a cable gets no damper" with scenarios {
  expect_report("every_fault", 1, "--all")
  expect_report(each("short_stock", "fitted_too_weak", "empty_shelf", "no_dampers"), 1)
}

// In kept_despite_gains, swapping the two kinds would give both cables far more to spare.
test "a fitted damper that passes is kept, if moving it would serve no more" with scenarios {
  expect_report(each("kept", "kept_on_tripod", "kept_despite_gains"), 0)
  expect_report("kept_last_one", 1)
}

test "a fitted damper that's moved gets a line that says why" with scenarios {
  expect_report(each("fitted_passed_on", "fitted_over_rating"), 0, "--all")
  expect_report("fitted_needed_elsewhere", 0)
}

test "a cable is stripped of its damper only if that serves one more" with scenarios {
  expect_report(each("left_up", "clamp_moved", "stripped"), 1)
}

test "the first twin gets the last damper, though the other's fitted one fails" with scenarios {
  expect_report("twins", 1)
}

test "a job with a mistake in its supports is refused, with no report" with scenarios {
  sound = json.decode<JobFile>(case_file("soft_tripod.json"))
  s6 = sound.cables[0]
  own_rigid = Support { name: "rigid", stiffness_kn_per_m: 50000.0 }
  (file, reason) = each(
    (
      JobFile { ..sound, cables: [Cable { ..s6, clamp_supports: ["jack"] }] },
      `cable S6: no support is named "jack"`,
    ),
    (
      JobFile { ..sound, cables: [Cable { ..s6, clamp_positions_m: [2.8, 3.6] }] },
      "cable S6: it has 1 support for 2 clamp positions",
    ),
    (
      JobFile { ..sound, supports: sound.supports.map(listed => listed + [own_rigid]) },
      "a support can't be named rigid, since rigid is built in",
    ),
    (
      JobFile { ..sound, cables: [Cable { ..s6, clamp_supports: ["\u{1b}[2J\n"] }] },
      `cable S6: no support is named "\x1b[2J\x0a"`,
    ),
  )

  expect_refusal(json.encode(file), reason)
}

test "a job that lists a tripod but puts no clamp on it is refused" with scenarios {
  expect_refusal(
    case_file("forgotten_tripod.json"),
    "supports are listed, but no cable has clamp_supports to say where they stand",
  )
}

test "a job with a mistake in what's fitted is refused, with no report" with scenarios {
  (name, reason) = each(
    ("fitted_misspelled", `cable S6: no damper is named "vd-40"`),
    (
      "fitted_unlisted",
      `cable S8: the fitted VD-40 is at 4.1 m on "rigid", `
        + "which isn't a listed pair of position and support",
    ),
    ("fitted_over_stock", "damper VD-90: it's fitted on 2 cables, but its stock is 1"),
  )

  expect_refusal(case_file("{name}.json"), reason)
}

test "a job with a cable that's slack at one stage is refused" with scenarios {
  expect_refusal(
    case_file("slack_stage.json"),
    `cable S6: it's slack at 340 kN, in stage "slackened": `
      + "that's under 5 times its weight of about 68.1206 kN",
  )
}

test "a chain that's too fine for any time step isn't told to use one" with scenarios {
  expect_refusal(
    case_file("no_step.json"),
    `cable S6: a time step of 1 s is too long for 4300 kN, in stage "S7 removed": `
      + "no time step is short enough",
  )
}

test "a job with too few segments is told how many to use" with scenarios {
  expect_refusal(case_file("few_segments.json"), "59 segments are too few for mode 3: use 60")
}

// The job also lists a tripod that no cable stands on.
test "a time step that's too long is reported before a slack cable" with scenarios {
  expect_refusal(
    case_file("slack_with_long_step.json"),
    `cable S6: a time step of 0.005 s is too long for 4300 kN, in stage "S7 removed": `
      + "use 0.00425 s or less",
  )
}

test "any cable's far clamp is reported before a misspelled fitted damper" with scenarios {
  expect_refusal(
    case_file("far_clamp_and_misspelled.json"),
    "cable S8: a clamp at 15 m is too far from the anchor to measure mode 3: "
      + "keep within 14.1 m, or test fewer modes",
  )
}
