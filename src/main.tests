// These tests run the real main on a simulated machine.
import server/scenarios { becomes_true, run_command, start_command }

test "each line is answered before the next is typed" with scenarios {
  scenarios.run(main, autostart: false, () => {
    quest = start_command("", has_terminal: true)
    expect becomes_true(1s, () => quest.terminal_output().contains("[11:30, at the racecourse."))
    quest.type_text("east\n")
    expect becomes_true(1s, () => quest.terminal_output().contains("[11:40, at the inn."))
    quest.type_text("quit\n")
    expect quest.wait_for_exit(1s) == 0
  })
}

test "the end of the input finishes the day" with scenarios {
  scenarios.run(main, autostart: false, () => {
    result = run_command("", input: each("", "lunch", "lunch\r\n"))
    expect result.exit_code == 0 and result.stderr == ""
    expect result.stdout.contains("THE END")
  })
}

test "it takes no arguments" with scenarios {
  scenarios.run(main, autostart: false, () => {
    expect run_command("--help").stdout.contains("usage")
    expect run_command("lunch").exit_code == 2
  })
}
