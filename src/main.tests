// These run the real main on a simulated machine. The scripts in test/ measure real services.
import server/scenarios { run_command }

// Returns what a command that has to fail with code 2 says.
fn complaint(arguments: Str) -> Text {
  outcome = run_command(arguments)
  expect outcome.exit_code == 2 and outcome.stdout == ""
  outcome.stderr
}

test "command lines that are refused" with scenarios {
  scenarios.run(main, autostart: false, files: [("/proc/7/stat", "7 (a) S 1")], () => {
    expect complaint("--pipe p").contains("PID")
    expect complaint("7").contains("give one of --pipe")
    expect complaint("7 --pipe p --port 80").contains("give one of --pipe")
    expect complaint("7 --pipe p --trials 9").contains("--trials")
    expect complaint("7 --pipe p --window 0s").contains("more than 0s")
    for jobs in ["-1", "1000001", "lots"] {
      expect complaint("7 --pipe p --warm-up {jobs}").contains("--warm-up")
    }

    expect complaint("8 --pipe p --warm-up 1000000") == "herd: there is no process 8\n"
    expect complaint("7 --pipe p --pool 1").contains("--pool")
    expect complaint("7 --pipe p --job a --job-file b").contains("only one of")
    expect complaint("7 --pipe p --job-file b") == "herd: b: no such file or folder\n"
    expect complaint("8 --pipe p") == "herd: there is no process 8\n"
    expect complaint("7 --pipe p") == "herd: the system calls of fake aren't known\n"
  })
}

test "command lines for several sizes that are refused, with nothing started" with scenarios {
  scenarios.run(main, autostart: false, () => {
    start = `--port 80 --start serve{workers}`
    expect complaint("7 {start} --workers 4 --workers 16").contains("either PIDs or --start")
    expect complaint("--port 80 --workers 4 --workers 16").contains("--start")
    expect complaint("7 --port 80 --workers 4 --workers 16").contains("--start and --workers")
    expect complaint(start).contains("--start and --workers")
    expect complaint("--port 80 --start serve --workers 4 --workers 16").contains(`{workers}`)
    expect complaint("{start} --workers 8").contains("at least twice")
    expect complaint("{start} --workers 8 --workers 8").contains("at least twice")
    expect complaint("{start} --workers 8 --workers 15").contains("at least twice")
    expect complaint("{start} --workers 1 --workers 8").contains("--workers")
    expect complaint("{start} --workers 2 --workers 4194305").contains("--workers")
    expect complaint("{start} --workers 4 --workers 16 --pool 16").contains("--pool")
    expect complaint("{start} --workers 4 --workers 16 --pool 64 --pool 8").contains("--pool")
    expect complaint("{start} --workers 4 --workers 8 --job-file b").contains("no such file")
    expect complaint("{start} --workers 4 --workers 8 --warm-up -1").contains("--warm-up")
    expect Exec.calls.is_empty()
  })
}
