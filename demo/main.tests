import system { FakeLog, FakeStdout }

test "the demo's job is stopped, resumed, suspended and hung up" {
  var stdout = FakeStdout.new()
  code = with Console = edit stdout, Log = FakeLog.new() { main() }
  expect code == 0
  expect stdout.out.utf8_lossy() == """
    A shell logs in, and runs `sort | uniq &`.
      SIGTTIN to process 3, which stops
      SIGCHLD to process 1
      SIGTTIN to process 2, which stops
      SIGCHLD to process 1
      process 2 will read again when it next runs
    The user runs `fg`, and types a word.
      SIGCONT to process 3, which runs again
      SIGCHLD to process 1
      SIGCONT to process 2, which runs again
      SIGCHLD to process 1
      process 2 waits for input
      process 2 reads "pear"
    The user presses ^Z, and the shell takes the terminal back.
      SIGTSTP to process 3, which stops
      SIGCHLD to process 1
      SIGTSTP to process 2, which stops
      SIGCHLD to process 1
      process 1 learns that process 3 was stopped by SIGTSTP
      process 1 learns that process 2 was stopped by SIGTSTP
    The line drops.
      SIGHUP to process 1
      SIGCONT to process 1
    The shell exits, which leaves nobody to resume the job. Init adopts it.
      SIGHUP to process 3
      SIGHUP to process 2
      SIGCONT to process 3, which runs again
      SIGCONT to process 2, which runs again
      SIGCHLD to process 4
      SIGCHLD to process 4
      process 4 learns that process 3 continued
      process 4 learns that process 2 continued

    """
}
