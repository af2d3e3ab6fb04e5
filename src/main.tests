// These tests run the real main on a simulated machine.
import server/scenarios { run_command }

test "a wrong option is refused" with scenarios {
  scenarios.run(main, autostart: false, () => {
    expect run_command("--help").stdout.contains("usage")
    expect run_command("--nonsense").exit_code == 2
  })
}

test "a game ends after its last flight, at quit, or when the input ends" with scenarios {
  scenarios.run(main, autostart: false, () => {
    for (input, flights) in [("fly\n".repeat(9), 6), ("fly\nquit\nfly\n", 2), ("fly\r\nfly", 3)] {
      run = run_command("--seed 1", input: input)
      expect run.exit_code == 0 and run.stderr == ""
      expect run.stdout.count("=== Flight") == flights
    }
  })
}
