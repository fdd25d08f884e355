// fixture --folder DIR COMMAND
//
// Reads the command line, runs one command, and prints its report or its problem.
import cli
import io
import ./demo
import ./problems { Problem }

// Pulls chosen rows out of a SQLite database, with all that they refer to, into a small one.
data Options {
  folder: cli.File,  // the folder that has the databases and the recipes
  command: Command,
}

type Command =
  | demo(Demo)  // write a made-up shop's database

data Demo {
  orders: demo.OrderCount = 50_000,  // how many orders the shop has
}

Options is cli.Cli { folder as "-f --folder DIR", command as "COMMAND" }
Demo is cli.Cli { orders as "--orders N" }

fn run(folder: Path, command: Command) -> Text {
  match command {
    :demo(options) => demo.write(folder, options.orders)
  }
}

fn report(problem: Problem) -> u8 {
  io.print_error("fixture: {problem.message.trim_end()}")
  problem.kind.exit_code
}

fn main() -> u8 {
  options = cli.read<Options>("fixture") catch e { return cli.report(e) }
  io.write_stdout(run(options.folder.path(), options.command)) catch e {
    return match e {
      Problem(problem) => report(problem)
      io.Error(error) => report(Problem { message: "{error}" })
    }
  }

  0
}
