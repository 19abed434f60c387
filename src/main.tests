// These tests run the real main on a simulated machine.
import server/scenarios { run_command }

test "--help says how to run it" with scenarios {
  scenarios.run(main, autostart: false, () => {
    expect run_command("--help").stdout.contains("usage: draincheck")
  })
}
