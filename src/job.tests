import ./samples {
  at_1_m, job_of, one_cable, sample, tripod, varied_job, with_ratings, with_supports,
}

fn refusal(file: JobFile) -> Text { text_refusal(json.encode(file)) }

fn text_refusal(source: Str) -> Text {
  _ = read(source) catch e { return e.message }
  "accepted"
}

// Returns a file's text with one field, such as cables[0].name, set to this piece of JSON. It's for
// values that a JobFile can't hold.
fn with_json(file: JobFile, field: Str, value: Str) -> Text {
  var tree = json.decode<json.Tree>(json.encode(file))
  path = field.split_in(ascii_set("[].")).filter(step => not step.is_empty())
  if not tree.put_at(path, json.decode<json.Tree>(value)) { panic("the job has no such place") }
  tree.json()
}

fn field_refusal(file: JobFile, field: Str, value: Str) -> Text {
  text_refusal(with_json(file, field, value))
}

test "a job is read" {
  job = read(one_cable)
  expect job.stages == ["before", "during"] and job.modes == 2 and job.segments == 40
  expect job.cables[0].tensions_kn == [2000.0, 3125.0] and job.dampers[0].stock == 1
}

test "a job keeps every number that was entered" (seed: u64, stock: Size, size: Quantity) {
  varied = varied_job(seed)
  on_rigid = Cable {
    ..varied.cables[0],
    name: "on rigid",
    clamp_supports: varied.cables[0].clamp_positions_m.map(_ => "rigid"),
  }

  file = JobFile {
    stages: varied.stages,
    modes: varied.modes,
    cables: varied.cables.map(cable => Cable { ..cable, amplitude_mm: size }) + [on_rigid],
    dampers: varied.dampers.map(damper => Damper { ..damper, stroke_mm: size, stock }),
    supports: varied.supports + [Support { name: "spare", stiffness_kn_per_m: size }],
    segments: 77,
    time_step_s: 1e-5,
  }

  job = job_of(file)
  expect job.stages == file.stages and job.modes == file.modes
  expect job.cables == file.cables and job.dampers == file.dampers and job.supports == file.supports
  expect job.segments == 77 and job.time_step_s == 1e-5
}

test "the chain is fine enough for the highest mode" {
  expect job_of(JobFile { ..sample, segments: none }).segments == 100
  expect job_of(JobFile { ..sample, segments: none, modes: 8 }).segments == 160
  expect refusal(JobFile { ..sample, segments: 39 }) == "39 segments are too few for mode 2: use 40"
}

test "a quantity has to be a positive number" {
  expect field_refusal(sample, "cables[0].length_m", each("0", "-100", "1e10", "1e-10"))
    == `"cables[0].length_m": must be a positive number, from 1e-9 to 1e9`
}

test "a tension of 0 or NaN, a negative stock and a misspelled field are refused" {
  expect field_refusal(sample, "cables[0].tensions_kn[1]", each("0", `"NaN"`))
    .starts_with(`"cables[0].tensions_kn[1]": must be`)
  expect field_refusal(sample, "dampers[0].stock", "-1").starts_with(`"dampers[0].stock": must be`)
  expect field_refusal(JobFile { ..sample, segments: none }, "segmnts", "40").contains("segmnts")
}

test "a job that would pass by testing nothing is refused" {
  expect refusal(JobFile { ..sample, stages: [] }) == "there are no stages"
  expect field_refusal(sample, "modes", "0").starts_with(`"modes": must be`)
  expect refusal(JobFile { ..sample, dampers: [], cables: [] }) == "there are no cables"
}

test "each stage needs its tension" {
  var file = sample
  file.cables[0].tensions_kn = [3125.0]
  expect refusal(file) == "cable C1: it has 1 tension for 2 stages"

  file.cables[0].tensions_kn = [1.0, 2.0, 3125.0]
  expect refusal(file) == "cable C1: it has 3 tensions for 2 stages"
}

type Decimeters = Int where 300 <= it <= 4000
type Kilograms = Int where 1 <= it <= 200

// The limit is worked out in whole numbers, so that it's the decimal that a person would type.
test "five times a cable's weight is accepted and any less isn't, on any cable at any stage" (
  decimeters: Decimeters,
  kg_per_m: Kilograms,
) {
  var cables = List.filled_by(2, index => Cable { ..sample.cables[0], name: "C{index}" })
  (index, stage) = (each(0, 1), each(0, 1))
  limit_kn = F64.from_decimal(5 * 981 * kg_per_m * decimeters, -6)
  cables[index].length_m = F64.from_decimal(decimeters, -1)
  cables[index].mass_kg_per_m = F64(kg_per_m)
  cables[index].tensions_kn = [limit_kn, limit_kn]
  expect refusal(JobFile { ..sample, cables }) == "accepted"

  cables[index].tensions_kn[stage] = limit_kn * (1.0 - 5e-14)
  expect refusal(JobFile { ..sample, cables }) == "accepted"

  slack_kn = limit_kn * each(1.0 - 2e-13, 0.999, 1.0 / 9.81, 1e-8)
  cables[index].tensions_kn[stage] = slack_kn
  expect refusal(JobFile { ..sample, cables })
    .starts_with("cable C{index}: it's slack at {slack_kn} kN, in stage \"{sample.stages[stage]}\"")
}

test "a clamp has to be near the anchor" {
  var file = sample
  file.cables[0].clamp_positions_m = []
  expect refusal(file) == "cable C1: it has no clamp positions"

  file.cables[0].clamp_positions_m = [13.33]
  expect refusal(file) == "accepted"

  file.cables[0].clamp_positions_m = [1.0, 13.34]
  expect refusal(file)
    == "cable C1: a clamp at 13.34 m is too far from the anchor to measure mode 2: "
      + "keep within 13.33 m, or test fewer modes"
}

// With 1 mode the limit is a fifth of the length, such as 6.86 m of 34.3 m.
test "a clamp that's exactly at the limit is accepted, however it rounds" {
  var file = JobFile { ..sample, modes: 1 }
  for decimeters in 300..=600 {
    file.cables[0].length_m = F64.from_decimal(decimeters, -1)
    file.cables[0].clamp_positions_m = [F64.from_decimal(2 * decimeters, -2)]
    expect refusal(file) == "accepted"

    file.cables[0].clamp_positions_m = [F64.from_decimal(2_000_000 * decimeters + 1, -8)]
    expect refusal(file).contains("keep within {F64(decimeters) / 50.0} m")
  }
}

test "a refused clamp isn't given advice that can't be followed" {
  // This one was measured from the cable's other end.
  var file = JobFile { ..sample, modes: 1 }
  file.cables[0].clamp_positions_m = [97.0]
  expect refusal(file)
    == "cable C1: a clamp at 97 m is too far from the anchor to measure mode 1: keep within 20 m"
  expect refusal(JobFile { ..sample, modes: 4999 }).contains("keep within 0.008 m")
}

// Returns a job whose cable is light enough to be taut at any length.
fn light_job(length_m: F64, modes: Modes, position_m: F64) -> JobFile {
  cable = Cable {
    ..sample.cables[0],
    length_m,
    mass_kg_per_m: 1e-5,
    clamp_positions_m: [position_m],
  }

  JobFile { ..sample, modes, segments: none, cables: [cable] }
}

test "a cable that's too short for any clamp isn't told where to put one" {
  reason = "m is too far from the anchor to measure mode 3: no clamp position is near enough"
  expect refusal(light_job(5e-9, 3, 2e-9)) == "cable C1: a clamp at 2e-9 {reason}"
  expect refusal(light_job(5e-9, 3, 1e-9))
    == "cable C1: a clamp at 1e-9 {reason}, unless you test fewer modes"
}

// The limit works out at 20 m, but 20 m over this length rounds to just beyond it.
test "a clamp isn't told to keep within a distance that's refused by a rounding" {
  expect refusal(light_job(449.999999999955, 8, 20.0)).contains("keep within 19.99 m")
}

test "names tell things apart, and can't disturb a terminal" {
  expect refusal(JobFile { ..sample, stages: ["before", "Before"] })
    == "two stages are named Before"
  twin = Damper { ..sample.dampers[0], name: "d100" }
  expect refusal(JobFile { ..sample, dampers: [twin, sample.dampers[0]] })
    == "two dampers are named D100"
  expect field_refusal(sample, "cables[0].name", json.encode(each(" ", "a\nb", "\u{1b}[2J")))
    == `"cables[0].name": must not be blank, or hold control characters`
}

// Returns the sample, with copies of its cable after it that have these names.
fn with_more_cables(names: [Str]) -> JobFile {
  JobFile {
    ..sample,
    cables: sample.cables + names.map(name => Cable { ..sample.cables[0], name }),
  }
}

test "two cables can't have the same name, wherever they are in the list" {
  expect refusal(with_more_cables(["C2", "C11"])) == "accepted"
  twin = each("C1", "c1", "C1 ", "C2")
  expect refusal(with_more_cables(["C2", "C3", twin])) == "two cables are named {twin}"
}

// A zero-width space and a no-break space both come along with text that's pasted from a catalog.
test "a character that can't be seen doesn't make a name, or a different name" {
  expect refusal(with_more_cables(["C\u{200b}1"])).starts_with("two cables are named C")
  expect refusal(with_more_cables(["C 2", "C\u{a0}2"])).starts_with("two cables are named C")
  expect field_refusal(sample, "cables[0].name", json.encode("\u{200b}"))
    .contains("must not be blank")
}

// Returns every character that has a Unicode property, as a text of its own.
fn characters_with(property: Str) -> List<Text> {
  bounds = unicode.property_ranges(property) else panic("Unicode has that property")
  var found = List<Text>()
  for range in bounds.chunks(2) {
    for code in range[0]..=range[1] {
      found.push("{Char.of(u32(code)) else panic("it's a character")}")
    }
  }

  found
}

test "names that print alike are never both accepted, and none prints as a blank" {
  file = with_more_cables(["A 1", "B"])
  expect field_refusal(file, "cables[2].name", json.encode("A 2")) == "accepted"
  for unseen in characters_with("Default_Ignorable_Code_Point") {
    for name in ["{unseen}A 1", "A{unseen} 1", "A {unseen} 1", "A 1 {unseen}", " {unseen} "] {
      expect field_refusal(file, "cables[2].name", json.encode(name)) != "accepted"
    }
  }

  for space in characters_with("White_Space") {
    for name in ["A{space}1", "A {space}1", "{space}"] {
      expect field_refusal(file, "cables[2].name", json.encode(name)) != "accepted"
    }
  }
}

// The last is Persian, which is spelled with a joiner.
test "names that print differently are accepted, and kept as they were entered" {
  name = each("A1", "A-1", "A 11", "Á 1", "A 1′", "斜拉索 1", " B\u{a0}1", "کابل\u{200c}ها")
  expect job_of(with_more_cables(["A 1", name])).cables[2].name == name
}

test "a cable may share its name with a stage or a damper" {
  expect refusal(with_more_cables(["during", "D100"])) == "accepted"
}

test "every cable is checked, and not just the first" {
  var file = with_more_cables(["C2"])
  file.cables[1].tensions_kn = [2000.0]
  expect refusal(file) == "cable C2: it has 1 tension for 2 stages"

  file.cables[1].tensions_kn = sample.cables[0].tensions_kn
  file.cables[1].clamp_positions_m = []
  expect refusal(file) == "cable C2: it has no clamp positions"

  file.cables[1].clamp_positions_m = [14.0, 3.0]
  expect refusal(file).starts_with("cable C2: a clamp at 14 m is too")
}

test "each clamp's support is read, and a support that no cable uses is fine" {
  names: List<Text> = [each("tripod", "rigid"), each("tripod", "rigid")]
  job = job_of(with_supports([Support { ..tripod, name: "C1" }, tripod], names))
  expect job.cables[0].clamp_supports == names and job.supports[1] == tripod
  expect refusal(with_supports([], ["rigid", "rigid"])) == "accepted"
}

test "each clamp position needs its support, if the cable lists them" {
  (count, words) = each((0, "0 supports"), (1, "1 support"), (3, "3 supports"))
  expect refusal(with_supports([tripod], List.filled_by(count, _ => "tripod")))
    == "cable C1: it has {words} for 2 clamp positions"
}

test "a clamp's support has to be spelled exactly" {
  name = each("jack", "Tripod", "tripod ", "tri\u{200b}pod", "Rigid", " rigid", "D100", "", "a\nb")
  var names: List<Text> = ["tripod", "rigid"]
  names[each(0, 1)] = name
  expect refusal(with_supports([tripod], names)) == "cable C1: no support is named \"{name}\""
}

test "a later cable's supports are checked too, even if the job lists none" {
  var file = with_more_cables(["C2"])
  file.cables[1].clamp_supports = ["rigid", "jack"]
  expect refusal(file) == `cable C2: no support is named "jack"`
}

test "a job with supports is accepted if any one cable has clamp_supports, and only then" {
  all_rigid: List<Text>? = ["rigid", "rigid"]
  lists = [each(none, all_rigid), each(none, all_rigid), each(none, all_rigid)]
  cables = List.filled_by(3, index => {
    Cable { ..sample.cables[0], name: "C{index}", clamp_supports: lists[index] }
  })

  supports = List.filled_by(each(0..=2), index => Support { ..tripod, name: "prop{index}" })
  message = refusal(JobFile { ..sample, cables, supports })
  if supports.is_empty() or lists.has(all_rigid) {
    expect message == "accepted"
  } else {
    expect message.contains("clamp_supports")
  }
}

fn with_support_named(name: Str) -> JobFile {
  with_supports([tripod, Support { ..tripod, name }], ["tripod", "tripod"])
}

test "two supports can't share a name, even if one isn't used" {
  twin = each("tripod", "TRIPOD", " tri\u{200b}pod")
  expect refusal(with_support_named(twin)) == "two supports are named {twin}"
}

test "no support can be named rigid" {
  twin = each("rigid", "Rigid", "rigid\u{a0}", "ri\u{200b}gid")
  expect refusal(with_support_named(twin))
    == "a support can't be named {twin}, since rigid is built in"
  expect refusal(with_support_named("rigid frame")) == "accepted"
}

test "a stiffness or a force rating is a quantity like any other" {
  file = with_supports([tripod], ["tripod", "tripod"])
  field =
    each("supports[0].stiffness_kn_per_m", "supports[0].max_force_kn", "dampers[0].max_force_kn")
  for value in ["1e-9", "1e9"] { expect field_refusal(file, field, value) == "accepted" }
  for value in ["0", "-1", "1e10", "1e-10", `"Infinity"`, `"NaN"`] {
    expect field_refusal(file, field, value)
      == "\"{field}\": must be a positive number, from 1e-9 to 1e9"
  }
}

test "a support changes neither the time step's limit nor the clamp's" {
  support = Support { ..tripod, stiffness_kn_per_m: each(1e-9, 1e9) }
  var file = with_supports([support], ["tripod", "tripod"])
  expect refusal(JobFile { ..file, time_step_s: 0.0100001 }).ends_with("use 0.01 s or less")

  file.cables[0].clamp_positions_m = [1.0, 13.33]
  expect refusal(JobFile { ..file, time_step_s: 0.01 }) == "accepted"

  file.cables[0].clamp_positions_m = [1.0, 13.34]
  expect refusal(file).contains("keep within 13.33 m")
}

test "what's fitted is read, and is on rigid unless it names a support" {
  fitted = each(at_1_m, Fitted { ..at_1_m, support: "rigid" })
  var file = each(sample, with_supports([tripod], ["rigid", "tripod"]))
  file.cables[0].fitted = fitted
  expect job_of(file).cables[0].fitted == fitted
}

test "a null is the same as leaving out what's fitted, or its support" {
  expect read(with_json(sample, "cables[0].fitted", "null")).cables[0].fitted is none
  fitted = `{"damper": "D100", "clamp_position_m": 1, "support": null}`
  expect read(with_json(sample, "cables[0].fitted", fitted)).cables[0].fitted == at_1_m
}

test "what's fitted needs a damper and a position, and has no unknown field" {
  (fitted, reason) = each(
    (`{"damper": "D100"}`, `fitted.clamp_position_m": is needed`),
    (`{"clamp_position_m": 1}`, `fitted.damper": is needed`),
    (`{"damper": "D100", "clamp_position_m": 1, "suport": "rigid"}`, "suport isn't allowed"),
  )

  expect field_refusal(sample, "cables[0].fitted", fitted).contains(reason)
}

test "a fitted damper has to be spelled exactly" {
  damper = each("D90", "d100", "D100 ", "D\u{200b}100", "C1", "", "a\nb")
  var file = sample
  file.cables[0].fitted = Fitted { ..at_1_m, damper }
  expect refusal(file) == "cable C1: no damper is named \"{damper}\""
}

test "a fitted position and support have to be listed together" {
  clamp_position_m = each(1.0, 3.0, 2.0, 1.0000001, 0.0, -1.0, 1e10)
  support: Text? = each(none, "rigid", "tripod", "Rigid", "Tripod", "jack", "")
  name = support else "rigid"
  var (file, at_3_m) =
    each((sample, "rigid"), (with_supports([tripod], ["rigid", "tripod"]), "tripod"))
  file.cables[0].fitted = Fitted { ..at_1_m, clamp_position_m, support }
  message = refusal(file)
  if (clamp_position_m, name) == (1.0, "rigid") or (clamp_position_m, name) == (3.0, at_3_m) {
    expect message == "accepted"
  } else {
    expect message
      == "cable C1: the fitted D100 is at {clamp_position_m} m on \"{name}\", "
        + "which isn't a listed pair of position and support"
  }
}

test "no more of a kind can be fitted than its stock" {
  (count, stock) = (each(0..=3), each(0..=3))
  cables = List.filled_by(4, index => Cable {
    ..sample.cables[0],
    name: "C{index}",
    fitted: if index < count { at_1_m } else { Fitted { ..at_1_m, damper: "spare" } },
  })

  spare = Damper { ..sample.dampers[0], name: "spare", stock: 4 }
  dampers: List<Damper> = [spare, Damper { ..sample.dampers[0], stock }]
  message = refusal(JobFile { ..sample, cables, dampers })
  expect message
    == if count <= stock {
      "accepted"
    } else {
      "damper D100: it's fitted on {count.with_noun("cable", "cables")}, but its stock is {stock}"
    }
}

test "a job with several mistakes is refused for them in a fixed order" {
  var file = JobFile { ..with_more_cables(["C2"]), segments: 39, time_step_s: 1.0 }
  file.supports = [tripod, Support { ..tripod, name: "Rigid" }]
  file.dampers[0].stock = 0
  file.cables[0].tensions_kn[0] = 1.0
  file.cables[0].fitted = Fitted { ..at_1_m, damper: "D90" }
  file.cables[0].clamp_positions_m = [1.0, 14.0]
  file.cables[1].tensions_kn = [2000.0]
  file.cables[1].clamp_supports = ["rigid", "jack"]
  file.cables[1].name = "c1"
  expect refusal(file) == "two cables are named c1"

  // Each mistake is mended in turn, to show the next.
  file.cables[1].name = "C2"
  expect refusal(file).starts_with("cable C1: a clamp at 14 m")
  file.cables[0].clamp_positions_m = [1.0, 3.0]
  expect refusal(file).starts_with("cable C2: it has 1 tension")
  file.cables[1].tensions_kn = [2000.0, 2000.0]
  expect refusal(file).starts_with("a support can't be named Rigid")
  file.supports = [tripod]
  expect refusal(file).starts_with("cable C2: no support is named")
  file.cables[1].clamp_supports = none
  expect refusal(file).starts_with("cable C1: no damper is named")
  file.cables[0].fitted = at_1_m
  expect refusal(file).starts_with("damper D100: it's fitted on 1 cable")
  file.dampers[0].stock = 1
  expect refusal(file).starts_with("39 segments are too few")
  file.segments = 40
  expect refusal(file).starts_with("cable C1: a time step of 1 s")
  file.time_step_s = none
  expect refusal(file).starts_with("supports are listed, but")
  file.supports = none
  expect refusal(file).starts_with("cable C1: it's slack at 1 kN")
}

test "a damaged file is read or refused, and never panics" (position: u16, new_byte: u8?) {
  fitted = JobFile { ..sample, cables: [Cable { ..sample.cables[0], fitted: at_1_m }] }
  var source =
    each("{one_cable}", json.encode(with_ratings(20.0, 30.0)), json.encode(fitted)).into_bytes()
  index = Int(position) % source.size
  if new_byte is some(byte) { source[index] = byte } else { source.truncate(index) }
  _ = read(source) catch e {
    expect not e.message.is_empty()
    return
  }
}

// A segment is 2.5 m long, so waves cross it in 0.0125 s in one stage and 0.01 s in the other.
test "a time step has to suit the highest tension, whichever stage has it" {
  (first_kn, second_kn, stage) = each((2000.0, 3125.0, "during"), (3125.0, 2000.0, "before"))
  var file = sample
  file.cables[0].tensions_kn = [first_kn, second_kn]
  expect refusal(JobFile { ..file, time_step_s: 0.01 }) == "accepted"

  (time_step_s, shown) = each((0.0100001, "0.0100001"), (0.012, "0.012"), (5.0, "5"))
  expect refusal(JobFile { ..file, time_step_s })
    == "cable C1: a time step of {shown} s is too long for 3125 kN, in stage \"{stage}\": "
      + "use 0.01 s or less"
}

test "the step that a refusal suggests suits every cable" {
  var file = with_more_cables(["short"])
  file.cables[1].length_m = 30.0
  file.cables[1].mass_kg_per_m = 47.0
  file.cables[1].tensions_kn = [900.0, 800.0]
  file.cables[1].clamp_positions_m = [1.0]
  expect refusal(JobFile { ..file, time_step_s: 1.0 })
    == `cable short: a time step of 1 s is too long for 900 kN, in stage "before": `
      + "use 0.00541 s or less"
  expect refusal(JobFile { ..file, time_step_s: 0.00541 }) == "accepted"
  expect refusal(JobFile { ..file, time_step_s: 0.00542 }) != "accepted"
}

// With 100 segments and waves at 200 m/s, the limit is 0.00005 s for each meter of the cable.
test "a step of exactly the crossing time is accepted, however it rounds" {
  var file = JobFile { ..sample, segments: none }
  file.cables[0].tensions_kn = [2000.0, 2000.0]
  for length in 30..=600 {
    file.cables[0].length_m = F64(length)
    file.time_step_s = F64.from_decimal(5 * length, -5)
    expect refusal(file) == "accepted"

    file.time_step_s = F64.from_decimal(500_000_000 * length + 1, -13)
    expect refusal(file).contains("is too long")
  }
}

test "a refusal suggests the limit itself, if that has three digits" {
  var file = JobFile { ..sample, segments: none, time_step_s: 0.00206 }
  file.cables[0].length_m = 41.0
  file.cables[0].tensions_kn = [2000.0, 2000.0]
  expect refusal(file).ends_with("0.00205 s or less")
}

test "a refusal names the tightest cable and stage, and a step that's just within it" (seed: u64) {
  job = varied_job(seed)
  var limit_s = F64.infinity(), reason = ""
  for cable in job.cables {
    for stage, tension in cable.tensions_kn {
      whole_crossing_s = cable.length_m * (cable.mass_kg_per_m / (1000.0 * tension)).sqrt()
      if whole_crossing_s / F64(job.segments) < limit_s {
        limit_s = whole_crossing_s / F64(job.segments)
        reason = "cable {cable.name}: a time step of 9 s is too long for {tension} kN, "
          + "in stage \"{job.stages[stage]}\": use "
      }
    }
  }

  file = JobFile {
    stages: job.stages,
    modes: job.modes,
    cables: job.cables,
    dampers: job.dampers,
    supports: job.supports,
    segments: job.segments,
    time_step_s: 9.0,
  }

  message = refusal(file)
  expect message.starts_with(reason)
  suggested_s =
    message.trim_prefix(reason).trim_suffix(" s or less").to_float() else panic("it's a number")
  expect suggested_s > 0.99 * limit_s
  expect refusal(JobFile { ..file, time_step_s: suggested_s }) == "accepted"
}

// How a refusal words its advice on one field, and how near to the limit its number has to be.
data AdviceForm { before_number: Str, hopeless: Str, overshoot: F64 }

// Takes a way to enter one value in a job, and tries the advice that's given for `too_much`. That's
// a number that's accepted, though `overshoot` times it isn't, or else that not even 1e-9 would do.
fn expect_sound_advice(too_much: F64, form: AdviceForm, entered: fn(F64) -> JobFile) {
  message = refusal(entered(too_much))
  if message == "accepted" { return }

  expect message.contains(form.hopeless) == (refusal(entered(1e-9)) != "accepted")
  expect message.contains(form.hopeless) != message.contains(form.before_number)
  if message.cut_text(form.before_number).1 is some(advice) {
    limit = advice.cut(' ').0.to_float() else panic("it's a number")
    expect refusal(entered(limit)) == "accepted"
    expect refusal(entered(form.overshoot * limit)) != "accepted"
  }
}

fn expect_sound_clamp_advice(length_m: F64, modes: Modes, entered_m: F64 = 1e9) {
  form = AdviceForm {
    before_number: "keep within ",
    hopeless: "no clamp position is near enough",
    overshoot: 1.01,
  }

  expect_sound_advice(entered_m, form, position_m => light_job(length_m, modes, position_m))
}

fn expect_sound_step_advice(length_m: F64, segments: chain.Segments) {
  form = AdviceForm {
    before_number: ": use ",
    hopeless: "no time step is short enough",
    overshoot: 1.011,
  }

  expect_sound_advice(1e9, form, time_step_s => {
    JobFile { ..light_job(length_m, 1, 1e-9), segments, time_step_s }
  })
}

type Millimeters = Int where 1 <= it <= 2_000_000
type Percent = Int where 1 <= it <= 100

test "all the advice in a clamp's refusal works, and none that would work is left out" (
  millimeters: Millimeters,
  modes: Modes,
  percent: Percent,
) {
  length_m = F64(millimeters) / 1000.0
  position_m = length_m * F64(percent) / 100.0
  message = refusal(light_job(length_m, modes, position_m))
  if message == "accepted" { return }

  expect_sound_clamp_advice(length_m, modes, position_m)
  expect message.contains("keep within ")
  expect message.contains("fewer modes")
    == (refusal(light_job(length_m, 1, position_m)) == "accepted")
}

type Thousandths = Int where 0 <= it <= 1000

test "at any scale, a refusal suggests a number that's accepted, or says that none is" (
  scale: Thousandths,
  modes: Modes,
  segments: chain.Segments,
) {
  length_m = F64(10).pow(-8.0 + 17.0 * F64(scale) / 1000.0)
  expect_sound_clamp_advice(length_m, modes)
  expect_sound_step_advice(length_m, max(segments, 20))
}

// Returns the floats that are nearest to a value, on both sides.
fn neighbors(value: F64) -> List<F64> {
  List.filled_by(9, index => F64.from_bits(value.bits() + u64(index) - 4))
}

test "a refusal's advice is sound where the limit is a few bits from a round number, or from 1e-9" {
  limit = each(1e-9, 20.0)
  for modes in 1..=12 {
    for length_m in neighbors(limit / decay.farthest_clamp(modes)) {
      expect_sound_clamp_advice(length_m, modes)
    }
  }

  wave_speed = F64(3125.0 * 1000.0 / 1e-5).sqrt()
  for length_m in neighbors(limit * wave_speed * 20.0 / rounding.allowance) {
    expect_sound_step_advice(length_m, 20)
  }
}
