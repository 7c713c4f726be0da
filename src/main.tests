// These tests run the real main on a simulated machine.
import server/scenarios { CommandResult, read_file, run_command }

fn with_tool(scene: fn()) { scenarios.run(main, autostart: false, scene) }

test "a seed always gives the same town, printed or saved" with scenarios {
  with_tool(() => {
    printed = run_command("--seed 7").stdout
    expect run_command("--seed 7 --out map.svg") == CommandResult {}
    expect read_file("map.svg") == printed
    expect run_command("--seed 8").stdout != printed
  })
}

test "mistakes are reported" with scenarios {
  with_tool(() => {
    expect run_command("--seed lime").exit_code == 2
    expect run_command("--seed 1 --out nowhere/map.svg").exit_code == 1
  })
}
