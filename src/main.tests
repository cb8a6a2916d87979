// These tests run the real main on a simulated machine. The scripts in test/ have real terminals.
import server/scenarios { CommandResult, run_command }

with scenarios

fn with_tool(scene: fn()) { scenarios.run(main, autostart: false, scene) }

fn refusal(message: Str) -> CommandResult {
  CommandResult { exit_code: 2, stderr: "countdown: {message}\n" }
}

test "the rack refuses a plan that it can't carry out" {
  with_tool(() => {
    expect run_command("rack r healthy sick") == refusal(`"sick" isn't a kind of unit`)
    expect run_command("rack r healthy,forgets")
      == refusal("a slot has several units, so --swap is needed")
    expect run_command("rack r healthy --noise 101").exit_code == 2
  })
}
