// These tests run the real main on a simulated machine.
import server/scenarios { run_command }
import ./wording { warning }

test "the program plays until the input ends, or the learner quits" with scenarios {
  scenarios.run(main, autostart: false, () => {
    ended = run_command("", input: "east 2\r\nnorth")
    expect ended.exit_code == 0 and ended.stdout.contains("1 hop north")

    quit = run_command("", input: "quit\neast 2\n")
    expect quit.exit_code == 0 and quit.stdout.ends_with("goes home.\n\n")
  })
}

test "commands that only show something leave a back to be undone" with scenarios {
  scenarios.run(main, autostart: false, () => {
    played = run_command("", input: "e3\nback\nideas\nadventures\nhelp\nmap\n\nforward\nexit\ne1\n")
    expect played.exit_code == 0 and played.stdout.ends_with("goes home.\n\n")
    expect played.stdout.contains("The rabbit puts back 1 hop, paying out the rope.")

    // "back", "map" and the empty line each show the shorter rope.
    expect played.stdout.count("T───────R") == 3
  })
}

// This is the README's tale.
test "the warning reaches the screen whole, and only for a tangle that resists" with scenarios {
  tale = """
    One morning the rabbit ran east 6, north 2, west 3 and south 4.
    over
    She turned east 2, then north 3, and dived under the rope.
    east 4, over, and pull!
    """

  scenarios.run(main, autostart: false, () => {
    screen = run_command("", input: "{tale}\nagain\nflip 2\npull\n").stdout
    expect screen.lines().all(row => row.char_count() <= 78)

    (stuck, flipped) = screen.replace("\n", " ").cut_text("Suppose that")
    expect stuck.count(warning) == 1 and not stuck.contains("Nothing held!")
    expect flipped is some(rest) and rest.contains("Nothing held!") and not rest.contains("knot")
  })
}
