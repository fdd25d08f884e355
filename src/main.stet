// fixture --folder DIR COMMAND
//
// Reads the command line, runs one command, and prints its report or its problem.
import cli
import glue
import io
import ./commands
import ./demo
import ./problems { Problem }
import ./recipe { Mistake }
import ./schema { Unsuitable }
import ./writer { Writer }

// Only `build` and `demo` change files, and each has its own claims about which.
claim never uses files except [files.read, Writer.measure, commands.build, demo.write]

// Pulls chosen rows out of a SQLite database, with all that they refer to, into a small one.
data Options {
  folder: cli.File,  // the folder that has the databases and the recipes
  command: Command,
}

type Command =
  | build(recipe: FileName, Build)  // write the fixture that a recipe describes
  | plan(recipe: FileName)          // show what the fixture would hold, and write nothing
  // explain a row, such as `customers 7`, or a table, or all
  | why(recipe: FileName, row: List<Text>)
  | check(recipe: FileName)  // recheck every link in a fixture that's already built
  | demo(Demo)               // write a made-up shop's database, and a recipe for it

type FileName = Text where recipe.is_file_name(it), "has to be a file's name in the folder"

data Build {
  replace: Bool,  // replace the fixture if it's already there
}

data Demo {
  orders: demo.OrderCount = 50_000,  // how many orders the shop has
}

Options is cli.Cli { folder as "-f --folder DIR", command as "COMMAND" }
Build is cli.Cli
Demo is cli.Cli { orders as "--orders N" }

fn run(folder: Path, command: Command) -> Text {
  match command {
    :build(recipe, options) => commands.build(folder, recipe, options.replace)
    :plan(recipe) => commands.plan(folder, recipe)
    :why(recipe, row) => commands.why(folder, recipe, row)
    :check(recipe) => commands.check(folder, recipe)
    :demo(options) => demo.write(folder, options.orders)
  }
}

fn report(problem: Problem) -> u8 {
  io.print_error("fixture: {problem.message.trim_end()}")
  problem.kind.exit_code
}

fn main() -> u8 {
  options = cli.read<Options>("fixture") catch e { return cli.report(e) }
  io.write_stdout(run(options.folder.path(), options.command)) catch e {
    return match e {
      Problem(problem) => report(problem)
      Mistake(mistake) => report(Problem { message: mistake.describe() })
      Unsuitable(request) => report(Problem { message: request.message })
      glue.LibraryError(error) => report(Problem { message: "SQLite failed: {error.message}" })
      io.Error(error) => report(Problem { message: "{error}" })
    }
  }

  0
}
