// Runs the real main on a simulated machine, for the tests that compare a whole report.
import server/scenarios { CommandResult, run_command }
import ./main

// The listing is on standard input, unless the command names listing.csv.
pub fn result_for(listing: Str, command: Str = "") -> CommandResult {
  var ran = CommandResult {}
  scenarios.run(main.main, autostart: false, files: [("listing.csv", listing)], () => {
    ran = run_command(command, input: if command.ends_with("listing.csv") { "" } else { listing })
  })

  ran
}

pub fn output_for(listing: Str, command: Str = "") -> Text {
  ran = result_for(listing, command)
  expect ran.exit_code == 0
  ran.stdout
}
