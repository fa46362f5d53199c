// These tests run the real main on a simulated machine.
import server/scenarios { run_command }

test "assumptions that make no sense are refused" with scenarios {
  scenarios.run(main, autostart: false, () => {
    options = each("--speed 0", "--speed fast", "--clock-slack=-1m", "--adult-from 365")
    expect run_command(options).exit_code == 2
  })
}
