// screener HOME PROGRAMS
//
// Reads a home and the programs' rules from two JSON files, and prints the report.
import cli
import io
import screener
import system

// Says who in a home may qualify for each assistance program, and how much more they could earn.
data Options { home: cli.File, programs: cli.File }

Options is cli.Cli { home as "HOME", programs as "PROGRAMS" }

data Failure { exit_code: u8, message: Text }

fn load<T: Owned>(file: cli.File, parse: fn([u8]) -> T fails screener.Invalid) -> T fails Failure {
  source = io.read(file.path()) catch e { fail Failure { exit_code: 2, message: e.unquoted() } }
  parse(source) catch e {
    fail Failure { exit_code: 1, message: "{file.path()}: {e.message}" }
  }
}

fn run(options: Options) fails Failure {
  home = load(options.home, screener.read_home)
  programs = load(options.programs, screener.read_programs)
  io.with_stdout(add => add(screener.describe(home, programs))) catch e {
    fail Failure { exit_code: 3, message: "the output is incomplete: {e.text()}" }
  }
}

fn main() -> u8 {
  options = cli.read<Options>("screener") catch e { return cli.report(e) }
  run(options) catch failure {
    return io.report(failure.exit_code, "screener: {system.unquoted_line(failure.message)}")
  }

  0
}
