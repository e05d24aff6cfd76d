const example_file: [u8] = embed "../examples/panel.json"

fn example_with(before: Str, after: Str) -> List<u8> { example_file.replace(before, after) }

fn complaint(before: Str, after: Str) -> Text {
  _ = parse(example_with(before, after)) catch e { return e.message }
  "accepted"
}

test "each case is measured from the curing temperature, and cooling is added as a case" {
  job = parse(example_with(`"max_run"`, `"room_temperature_c": 25, "max_run"`))
  expect job.rules == Rules { angles: [0, 45, -45, 90], max_run: 3 }
  expect job.cases.map(case => case.load.degrees_above_cure) == [-140.0, -95.0, -95.0]
  expect job.cases[2].load.forces == Vector {} and job.cases[2].load.moments == Vector {}
  expect parse(example_file).cases[2].load.degrees_above_cure == -100.0
}

test "each force and moment goes to its own place" {
  job = parse(example_with(`"mx": 40`, `"ny": 1, "mx": 2, "my": 3, "mxy": 4`))
  expect job.cases[1].load.forces == Vector { x: -400.0, y: 1.0, xy: 120.0 }
  expect job.cases[1].load.moments == Vector { x: 2.0, y: 3.0, xy: 4.0 }
  expect job.has_bending() and not parse(example_with(`, "mx": 40`, "")).has_bending()
}

test "an angle that's given twice, or as both 90 and -90, counts once" {
  expect parse(example_with("[0, 45, -45, 90]", "[-90, 0, 90, 0.0]")).rules.angles == [90, 0]
}

test "a mistake is named" {
  expect complaint("-45, ", "") == `"angles": 45 needs -45 to balance it`
  expect complaint("90]", "135]") == `"angles[3]": must be from -90 to 90`
  expect complaint("0, 45, -45, 90", "") == `"angles": must list at least one angle`
  expect complaint(`"max_run": 3`, `"max_run": 0`) == `"max_run": must be at least 1`
  expect complaint("0.125", "0") == `"ply.thickness_mm": must be positive, from 1e-12 to 1e12`
  expect complaint("-20", "-300") == `"load_cases[0].temperature_c": must be from -273.15 to 1e12`
  expect complaint("-400", "1e300") == `"load_cases[1].nx": must be from -1e12 to 1e12`
  expect complaint(`"nu12": 0.3`, `"nu12": 4`)
    == `"ply": nu12 squared must be less than e1_gpa / e2_gpa`
  expect complaint("135", "135e9") == `"ply": the stiffnesses are too far apart to solve accurately`
}

test "a misspelled load, a missing temperature or a NaN is refused" {
  expect complaint(`"mx"`, `"Mx"`).contains("Mx")
  expect complaint(`"cure_temperature_c": 120,`, "").contains("cure_temperature_c")
  expect complaint("-400", `"NaN"`).contains("nx")
}

fn complaint_about_panel(panel: Str) -> Text {
  complaint(`"max_run"`, `"panel": ` + panel + `, "max_run"`)
}

test "a panel needs a length and a width, each from 1 to 100000" {
  expect complaint_about_panel(`{"length_mm": 1, "width_mm": 100000}`) == "accepted"
  expect complaint_about_panel(`{"length_mm": 100000.1, "width_mm": 1}`)
    == `"panel.length_mm": must be from 1 to 100000`
  expect complaint_about_panel(`{"length_mm": 500}`).starts_with(`"panel.width_mm"`)
  expect complaint_about_panel(`{"width_mm": 500}`).starts_with(`"panel.length_mm"`)
  expect complaint_about_panel(`{"length_mm": 5, "width_mm": 5, "edges": 4}`)
    == `"panel": line 9: the name at column 44 isn't allowed here`
}

test "outer plies keep their order and their repeats, and -90 is 90" {
  source = example_with(`"max_run"`, `"outer_plies": [-90, 22.5001, 0, 0, 90], "max_run"`)
  expect parse(source).rules.outer == [90, 22.5001, 0, 0, 90]
}

test "an outer ply that isn't an angle is refused" {
  entry = each("90.0001", "-90.0001", "22.50001", "1e30", "null", "true", "[45]", `"45"`)
  expect complaint(`"max_run"`, `"outer_plies": [0, ` + entry + `], "max_run"`)
    .starts_with(`"outer_plies[1]"`)
}

fn complaint_about(job: GivenJob) -> Text {
  _ = job_from(job) catch e { return e.message }
  "accepted"
}

test "the room is named if it's above the cure, and otherwise the first case that is" {
  cure = each(-40.0, 0.0, 120.0)
  (under, over) = (cure - 1e-13, cure + 1e-13)
  (room, first, second, wrong) = each(
    (cure, cure, cure, ""),
    (under, under, -273.15, ""),
    (over, under, cure, "room_temperature_c"),
    (over, over, over, "room_temperature_c"),
    (cure, over, 1e12, "load_cases[1].temperature_c"),
    (under, cure, over, "load_cases[2].temperature_c"),
  )
  job = GivenJob {
    ..json.decode<GivenJob>(example_file),
    cure_temperature_c: cure,
    room_temperature_c: room,
    load_cases: [
      GivenCase { name: "at room temperature", temperature_c: none },
      GivenCase { name: "first", temperature_c: first },
      GivenCase { name: "second", temperature_c: second },
    ],
  }

  expect complaint_about(job)
    == if wrong == "" { "accepted" } else { "\"{wrong}\": is above the cure temperature" }
}

fn complaint_about_names(names: [Str]) -> Text {
  load_cases = names.map(name => GivenCase { name, temperature_c: none })
  complaint_about(GivenJob { ..json.decode<GivenJob>(example_file), load_cases })
}

test "spaces of any kind at either end don't make a name different" {
  (before, after) = (each("", " ", "\u{3000}"), each("", "  ", "\u{a0}"))
  padded = ["", "gust", "cooling to room temperature"].map(name => "{before}{name}{after}")
  expect complaint_about_names(["gust", padded[0]]) == `"load_cases[1].name": is empty`

  repeated = `"load_cases[2].name": is the same as an earlier case's`
  expect complaint_about_names(["gust", "taxi", padded[1]]) == repeated
  expect complaint_about_names([padded[1], "taxi", "gust"]) == repeated
  expect complaint_about_names(["gust", padded[2]])
    == `"load_cases[1].name": is "cooling to room temperature", which the report already uses`
}

test "a control character or a direction mark is refused, even at the end of a name" {
  control = each("\u{0}", "\t", "\n", "\u{7f}", "\u{85}", "\u{2028}", "\u{200e}", "\u{202e}")
  name = each("{control}gust", "gu{control}st", "gust{control}", Text(control))
  expect complaint_about_names(["taxi", name]) == `"load_cases[1].name": has a control character`
}

test "names are otherwise compared exactly" {
  expect complaint_about_names(["gust", "Gust", "gust 1", "gust  1", "gust1"]) == "accepted"
  expect complaint_about_names(["\u{e9}", "e\u{301}", "突風", "\u{fffd}"]) == "accepted"
  expect complaint_about_names(["Cooling to room temperature", "cooling"]) == "accepted"
}

test "a damaged file is read or refused, with no panic" (position: u16, new_byte: u8?) {
  var source = copy example_file
  index = Int(position) % source.size
  if new_byte is some(byte) { source[index] = byte } else { source.truncate(index) }
  _ = parse(source) catch _ {}
}
