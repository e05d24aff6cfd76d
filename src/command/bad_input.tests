// What the command refuses, and how it says so.
import server/scenarios
import ../materials { Material }
import ../samples
import ./running { Case, JobFile, Sides, refusal, run, run_tool }

test "a missing file or a bad command line is refused" with scenarios {
  expect run_tool("x") == refusal(`"x": no such file or folder`)
  expect run_tool("panel.json --max-plies 0").exit_code == 2
  expect run_tool("").exit_code == 2
}

test "a misspelled load is refused, and not taken as zero" with scenarios {
  job = JobFile { ..JobFile.example(), load_cases: [Case { name: "gust", nx: 300.0 }] }
  result = run_tool("-", input: job.text().replace(`"nx"`, `"Nx"`))
  expect result.exit_code == 2 and result.stdout == "" and result.stderr.contains("Nx")
}

test "a slanted angle without its opposite is refused" with scenarios {
  job = JobFile { ..JobFile.example(), angles: [0, 45, 90] }
  expect run(job) == refusal(`"angles": 45 needs -45 to balance it`)
}

test "an outer ply at 135 is refused" with scenarios {
  job = JobFile { ..JobFile.example(), outer_plies: [0, 135] }
  expect run(job) == refusal(`"outer_plies[1]": must be from -90 to 90`)
}

test "a panel's width in meters is refused" with scenarios {
  job = JobFile { ..JobFile.example(), panel: Sides { length_mm: 500.0, width_mm: 0.15 } }
  expect run(job) == refusal(`"panel.width_mm": must be from 1 to 100000`)
}

test "a case that's hotter than the cure is refused, such as one in kelvin" with scenarios {
  job = JobFile {
    ..JobFile.example(),
    cure_temperature_c: 120.0,
    load_cases: [
      Case { name: "taxi", nx: 100.0, temperature_c: 120.0 },
      Case { name: "cruise", nx: 300.0, ny: 100.0, temperature_c: 293.0 },
    ],
  }

  expect run(job) == refusal(`"load_cases[1].temperature_c": is above the cure temperature`)
}

test "a cure below the room's default temperature is refused" with scenarios {
  job = JobFile {
    ..JobFile.example(),
    cure_temperature_c: 15.0,
    load_cases: [Case { name: "cruise", nx: 300.0, temperature_c: 10.0 }],
  }

  expect run(job) == refusal(`"room_temperature_c": is above the cure temperature`)
}

test "the first name that doesn't pick out one case is refused" with scenarios {
  (names, message): (List<Text>, Str) = each(
    (["gust", "taxi", "gust ", ""], `"load_cases[2].name": is the same as an earlier case's`),
    ([" "], `"load_cases[0].name": is empty`),
    (
      ["cooling to room temperature"],
      `"load_cases[0].name": is "cooling to room temperature", which the report already uses`,
    ),
    (["gust", "gust\u{1}", "gust\u{2}"], `"load_cases[1].name": has a control character`),
  )
  job = JobFile { ..JobFile.example(), load_cases: names.map(name => Case { name, nx: 300.0 }) }
  expect run(job) == refusal(message)
}

test "a case's name can't send control characters to the terminal" with scenarios {
  job = JobFile { ..JobFile.example(), load_cases: [Case { name: "\u{1b}[2J", nx: 300.0 }] }
  expect run(job) == refusal(`"load_cases[0].name": has a control character`)
}

test "a huge stress along the fibers can't hide one that's 8 times the strength across them"
    with scenarios {
  job = JobFile {
    ply: Material { ..samples.carbon, xt_mpa: 1e12, yt_mpa: 1e-9 },
    angles: [0],
    max_run: 1,
    load_cases: [Case { name: "pull", nx: 1e10, ny: 1e-9, temperature_c: 120.0 }],
  }

  expect run(job) == refusal(
    "the loads or the cooling stress are too far above the ply's least strength to solve accurately"
  )
}
