// Runs the real main on a simulated machine.
import server/scenarios { CommandResult }
import ./fixtures { table_text }
import ./main

// The machine starts with three tables: `rps`, `empty`, and `bad`, whose line 2 has stray bits.
pub fn with_tool(scene: fn()) {
  bad_text = "239.0.0.0/8 10.0.0.1\n239.1.0.0/8 10.0.0.2"
  scenarios.run(
    main.main,
    autostart: false,
    files: [("rps", table_text), ("empty", ""), ("bad", bad_text)],
    scene,
  )
}

pub fn refusal(message: Str) -> CommandResult {
  CommandResult { exit_code: 2, stderr: "rp-lookup: {message}\n" }
}

// Cuts off `bench`'s times, which follow a blank line.
pub fn without_times(outcome: CommandResult) -> CommandResult {
  CommandResult { ..outcome, stdout: outcome.stdout.cut_text("\n\n").0 }
}
