// These tests run the real main on a simulated machine.
import server/scenarios { run_command }

fn with_tool(scene: fn()) { scenarios.run(main, autostart: false, scene) }

test "the game ends at `quit`, or when the input does" with scenarios {
  with_tool(() => {
    ended = run_command("--seed 1", input: "play\n")
    expect ended.exit_code == 0 and ended.stdout.contains("Results, week 1")
    expect run_command("--seed 1", input: "play\nquit\nplay\n") == ended
  })
}

test "a bad option is refused" with scenarios {
  with_tool(() => { expect run_command("--seed x").exit_code == 2 })
}
