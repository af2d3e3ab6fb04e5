// These tests run the real main on a simulated machine.
import server/scenarios { run_command }

test "a wrong option is refused" with scenarios {
  scenarios.run(main, autostart: false, () => {
    expect run_command("--help").stdout.contains("usage")
    expect run_command("--nonsense").exit_code == 2
  })
}

test "a game ends after its last flight, at quit, or when the input ends" with scenarios {
  scenarios.run(main, autostart: false, () => {
    for (input, flights) in [("fly\n".repeat(9), 6), ("fly\nquit\nfly\n", 2), ("fly\r\nfly", 3)] {
      run = run_command("--seed 1", input: input)
      expect run.exit_code == 0 and run.stderr == ""
      expect run.stdout.count("=== Flight") == flights
    }
  })
}

test "a fare is a whole number from 1 to 20, and is in the help" with scenarios {
  scenarios.run(main, autostart: false, () => {
    expect run_command("--help").stdout.contains("--fare N")
    for fare in ["0", "21", "-1", "2.5", "three", "99999999999999999999", ""] {
      run = run_command("--seed 3 --fare {fare}", input: "quit\n")
      expect run.exit_code == 2 and run.stdout == "" and run.stderr.contains("--fare")
    }

    for (fare, rate) in [(1, "1 coin"), (20, "20 coins")] {
      run = run_command("--fare {fare}", input: "quit\n")
      expect run.exit_code == 0
      expect run.stdout.contains("Sinbad 150\nThe roc's fare is {rate} a tonne.\nPlace your bids")
    }
  })
}

test "without a fare, an elephant can go for a coin" with scenarios {
  scenarios.run(main, autostart: false, () => {
    output = run_command("--seed 44", input: "E 1\nfly\nquit\n").stdout
    expect output.contains("\nWON   You      E           2      1  just enough (worth 16 to you)\n")
    expect not output.contains("fare")
  })
}
