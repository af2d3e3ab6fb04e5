// These tests run the real main on a simulated machine.
import server/scenarios { run_command }

test "a wrong option is refused" with scenarios {
  scenarios.run(main, autostart: false, () => {
    expect run_command("--help").stdout.contains("usage")
    expect run_command("--nonsense").exit_code == 2
  })
}
