// These tests run the real main on README.md's examples. Its other tests are in command/, by
// subject.
import server/scenarios { CommandResult, start_command }
import ./command/running { example_report, run_tool, with_tool }
import ./reading

const bay_file: [u8] = embed "../examples/bay.json"
const bay_report: [u8] = embed "../examples/bay.txt"

test "the example prints its stack, and each ply's margin" with scenarios {
  expect run_tool("panel.json") == CommandResult { stdout: example_report.utf8_lossy() }
}

test "the example with a panel prints its buckling margin, which is true in the model"
    with scenarios {
  set_time_limit(120s)
  report = bay_report.utf8_lossy()
  reading.expect_true_report(jobs.parse(bay_file), report)
  expect run_tool("-", input: bay_file) == CommandResult { stdout: report }
}

test "a reader that goes away ends the tool with 141" with scenarios {
  with_tool(() => {
    process = start_command("panel.json")
    process.close_output()
    expect process.wait_for_exit(1m) == 141
  })
}
