// Runs the command that's asked for, and turns how it ends into an exit code.
import cli
import io
import system
import ./command_line { Command }
import ./commands
import ./refusals { Refusal }

const exit_unexplained: u8 = 1
const exit_refused: u8 = 2
const exit_output_lost: u8 = 3

fn main() -> u8 {
  command = cli.read<Command>("kegs") catch e { return cli.report(e) }
  run(command) catch failure {
    match failure {
      Refusal(why) => io.report(exit_refused, "kegs: {system.unquoted_line(why.message)}")
      io.Error(e) => io.report(exit_output_lost, "kegs: the output is incomplete: {e}")
    }
  }
}

fn run(command: Command) -> u8 {
  match command {
    :reconcile(scans, filed, options) => {
      is_explained = commands.reconcile(scans, filed, options)
      if not is_explained { return exit_unexplained }
    }
    :bill(scans, rates, ledger, options) => commands.bill(scans, rates, ledger, options)
    :trips(scans, options) => commands.list_trips(scans, options)
  }

  0
}
