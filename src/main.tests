// These tests run the real main on a simulated machine.
import server/scenarios { CommandResult, run_command }

const good_tariff = """
  currency EUR
  divisor 6000 cm3 per kg
  cargo general, dangerous
  route FRA -> JFK \{
    minimum 75
    break 0 to 45 kg at 5.20
    break 45 to 100 kg at 4.10
    break 100 to 5000 kg at 3.40
  }
  """

// Runs a test's commands on a machine that has a good tariff, one with a gap and one with an
// overlap.
fn with_tool(scene: fn()) {
  gap = good_tariff.replace("break 45", "break 50")
  overlap = good_tariff.replace("break 100", "break 90")
  files = [("good", good_tariff.bytes), ("gap", gap.bytes), ("overlap", overlap.bytes)]
  scenarios.run(main, autostart: false, files: files, scene)
}

const gap_report = """
  gap:7:3: gap before this break: no rate covers 45 kg to 50 kg
  gap has 1 problem, and can't price anything

  """

const overlap_report = """
  overlap:8:3: overlap with the break on line 7: both cover 90 kg to 100 kg
  overlap has 1 problem, and can't price anything

  """

test "check accepts a good tariff, and points at a gap or an overlap" with scenarios {
  with_tool(() => {
    expect run_command("check good")
      == CommandResult { stdout: "good has 1 route and no problems\n" }
    expect run_command("check gap") == CommandResult { exit_code: 1, stderr: gap_report }
    expect run_command("check overlap") == CommandResult { exit_code: 1, stderr: overlap_report }
  })
}

test "a missing file or a wrong command line exits with 2" with scenarios {
  with_tool(() => {
    expect run_command("check x")
      == CommandResult { exit_code: 2, stderr: "tariff: x: no such file or folder\n" }
    expect run_command("check").exit_code == 2
    expect run_command("--help").stdout.contains("usage")
  })
}
