// These tests run the real main on a simulated machine.
import server/scenarios { becomes_true, run_command, start_command }

fn with_game(scene: fn()) { scenarios.run(main, autostart: false, scene) }

test "the game answers each line as it arrives" with scenarios {
  with_game(() => {
    process = start_command("--seed 1")
    expect becomes_true(1s, () => process.stdout().ends_with("What do you do?\n"))
    process.type_text("wait\n")
    expect becomes_true(1s, () => process.stdout().contains("EPISODE 2 OF 12"))
    process.type_text("quit\n")
    expect process.wait_for_exit(1s) == 0
  })
}

test "only the whole word quit leaves, in capitals or not" with scenarios {
  with_game(() => {
    process = start_command("--seed 1")
    process.type_text("q\nqu\nQUI\nlook\n")
    expect becomes_true(1s, () => process.stdout().count("=== EPISODE 1 OF 12") == 2)
    expect process.stdout().count("\nTo leave the show for good, type \"quit\" in full.\n") == 3

    process.type_text("QUIT\n")
    expect process.wait_for_exit(1s) == 0
    expect process.stdout()
      .ends_with("You drive off along the cliff road. They never find the body.\n")
  })
}

test "a fresh season can be replayed from its number" with scenarios {
  with_game(() => {
    input = "memories\ntell a 1\ntell b 2\n"
    fresh = run_command("", input: input)
    seed = fresh.stdout.lines()[0].trim_prefix("PROVE THAT IT'S YOU (season ").trim_suffix(")")
    expect fresh.exit_code == 0 and run_command("--seed {seed}", input: input) == fresh
  })
}

test "bytes that aren't text are just a mistake, and a bad seed is refused" with scenarios {
  with_game(() => {
    expect run_command("--seed 1", input: [0xff, 0x1b, '\n']).stdout.contains("isn't in the script")
    expect run_command("--seed {each("x", "-1", "4294967296")}").exit_code == 2
  })
}
