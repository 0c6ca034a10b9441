// These tests run the real main on a simulated machine.
import server/scenarios { run_command }

test "it plays until the input ends, or the learner quits" with scenarios {
  scenarios.run(main, autostart: false, () => {
    ended = run_command("", input: "east 2\r\nnorth")
    expect ended.exit_code == 0 and ended.stdout.contains("1 hop north")

    quit = run_command("", input: "quit\neast 2\n")
    expect quit.exit_code == 0 and quit.stdout.ends_with("goes home.\n\n")
  })
}
