// These tests run the real main on a simulated machine. The scripts in test/ have real terminals.
import server/scenarios { CommandResult, run_command, write_file }

with scenarios

fn with_tool(scene: fn()) { scenarios.run(main, autostart: false, scene) }

fn refusal(message: Str) -> CommandResult {
  CommandResult { exit_code: 2, stderr: "countdown: {message}\n" }
}

test "the rack refuses a plan that it can't carry out" {
  with_tool(() => {
    expect run_command("rack r healthy sick") == refusal(`"sick" isn't a kind of unit`)
    expect run_command("rack r healthy,forgets")
      == refusal("a slot has several units, so --swap is needed")
    expect run_command("rack r healthy --noise 101").exit_code == 2
  })
}

test "a ledger is created once, and a damaged one is refused" {
  with_tool(() => {
    expect run_command("report books") == refusal(`"books/ledger.log": no such file or folder`)
    expect run_command("init books") == CommandResult {}
    expect run_command("init books").exit_code == 2
    expect run_command("report books") == CommandResult { stdout: "No unit has a verdict.\n" }

    write_file("books/ledger.log", "countdown ledger 1\nLE-1 is free\n")
    expect run_command("report books") == refusal("line 2 of the ledger is damaged")
  })
}

test "the station refuses a list with a bad line, before it touches a console" {
  with_tool(() => {
    write_file("today", "LE-1\nLE 2\n")
    expect run_command("station tty --ledger books --serials today")
      == refusal("line 2 of today isn't a serial number")
  })
}

test "one bad line refuses a top-up, before the station is asked" {
  with_tool(() => {
    write_file("more", "LE-0002\nle 3\n")
    expect run_command("top-up books more") == refusal("line 2 of more isn't a serial number")
  })
}

test "a time limit has to be a duration of a second or more" {
  with_tool(() => {
    command = "station tty --ledger books --serials today --time-limit"
    for limit in ["0s", "500ms", "999ms", "-8s", "8", "soon"] {
      ended = run_command("{command} {limit}")
      expect ended.exit_code == 2 and ended.stderr.contains("--time-limit")
    }

    expect run_command("{command} 1s") == refusal(`"today": no such file or folder`)
  })
}
