// These run the real main on a simulated machine. The scripts in test/ measure real services.
import server/scenarios { run_command }

// Returns what a command that has to fail with code 2 says.
fn complaint(arguments: Str) -> Text {
  outcome = run_command(arguments)
  expect outcome.exit_code == 2 and outcome.stdout == ""
  outcome.stderr
}

test "command lines that are refused" with scenarios {
  scenarios.run(main, autostart: false, files: [("/proc/7/stat", "7 (a) S 1")], () => {
    expect complaint("--pipe p").contains("PID")
    expect complaint("7").contains("give one of --pipe")
    expect complaint("7 --pipe p --port 80").contains("give one of --pipe")
    expect complaint("7 --pipe p --trials 9").contains("--trials")
    expect complaint("7 --pipe p --window 0s").contains("more than 0s")
    expect complaint("7 --pipe p --pool 1").contains("--pool")
    expect complaint("7 --pipe p --job a --job-file b").contains("only one of")
    expect complaint("7 --pipe p --job-file b") == "herd: b: no such file or folder\n"
    expect complaint("8 --pipe p") == "herd: there is no process 8\n"
    expect complaint("7 --pipe p") == "herd: the system calls of fake aren't known\n"
  })
}
