// The command line. This is the only module that reads a file or prints.
import cli
import io
import system
import ./commands { Request }
import ./reports { Readers }
import ./sharing { shared_report }
import ./site { Site }
import ./spread { Positive }
import ./statements { Mistake }

// Spreads grass fires over a site, and ranks the fuel clearing that best protects its shelters.
// To plan around work that's already promised, give rank or days --include PLAN.
type Command =
  | rank(site: cli.File, Rank)                       // find the best work plans
  | days(site: cli.File, Days)                       // show what each workday buys
  | compare(site: cli.File, plans: Plans, Compare)   // rank your own plans, as PATCH+PATCH
  | map(site: cli.File, fire: Positive, PlanOption)  // draw one fire, by its number (private)
  | check(site: cli.File, PlanOption)                // test the fast version against the plain

const default_tries = 10_000

data Rank {
  top: Positive = 10,               // how many plans to list
  tries: Positive = default_tries,  // about how many plans of each size to try
  include: Text?,                   // keep these patches in every plan, written as PATCH+PATCH
  share: Bool,                      // leave out all names, for a report that can be passed on
}

data Days {
  tries: Positive = default_tries,  // about how many plans of each size to try
  include: Text?,                   // keep these patches in every plan, written as PATCH+PATCH
  share: Bool,                      // leave out all names, for a report that can be passed on
}

type Plans = List<Text> where it.size > 0

data Compare {
  share: Bool,  // leave out all names, for a report that can be passed on
}

data PlanOption {
  plan: Text?,  // clear these patches first, written as PATCH+PATCH
}

Command is cli.Cli
Rank is cli.Cli { include as "--include PLAN" }
Days is cli.Cli { include as "--include PLAN" }

spec fn is_for_sharing(command: Command) -> Bool {
  match command {
    :rank(_, options) => options.share
    :days(_, options) => options.share
    :compare(_, _, options) => options.share
    :map(_, _, _) | :check(_, _) => false
  }
}

// Under --share, all that's printed is the report for sharing, made from findings alone.
claim before print(output) {
  last cli.read<Command>(_, _, _, _, _) returned command
    and if is_for_sharing(command) {
      any reports.findings_of returned findings { output == shared_report(findings) }
    }
}

claim never uses Stdout except [cli.read, cli.report, print]
claim never uses Log except [cli.report, complain]

// A second --plan or --include would silently replace the first. Other options can be repeated.
fn read_command() -> Command {
  command = cli.read<Command>("firebreaks")
  for option in ["--plan", "--include"] {
    if times_given(option) > 1 {
      message = "{option} was given twice: join patches with +, as PATCH+PATCH"
      fail cli.invalid("firebreaks", system.unquoted_line(message))
    }
  }

  command
}

// In a command line that cli has accepted, a value that looks like an option is always joined to
// its name, and an operand that looks like one always follows `--`.
fn times_given(option: Str) -> Size {
  var count = 0
  for word in Env.args() {
    if word == "--" { break }
    if word.cut('=').0 == option { count += 1 }
  }

  count
}

fn print(output: Str) {
  claim if succeeds { io.printed() == output }

  io.with_stdout(add => add(output))
}

fn readers(command: Command) -> Readers {
  match command {
    :rank(_, Rank { share: true, .. })
      | :days(_, Days { share: true, .. })
      | :compare(_, _, Compare { share: true }) => :anyone
    else => :rangers
  }
}

fn read_site(file: cli.File) -> Site { Site.read(io.read_text(file.path())) }

fn report_on(file: cli.File, request: Request, command: Command) -> Text {
  commands.report_on(read_site(file), request, readers(command))
}

fn run(command: Command) -> Text {
  match command {
    :rank(file, options) =>
      report_on(file, :search(options.include, options.tries, :top(options.top)), command)
    :days(file, options) =>
      report_on(file, :search(options.include, options.tries, :by_days), command)
    :compare(file, plans, _) => report_on(file, :compare(plans), command)
    :map(file, fire, options) => commands.map(read_site(file), fire, options.plan)
    :check(file, options) => commands.check(read_site(file), options.plan)
  }
}

fn complain(exit_code: u8, message: Str) -> u8 {
  io.report(exit_code, "firebreaks: {system.unquoted_line(message)}")
}

fn main() -> u8 {
  command = read_command() catch e { return cli.report(e) }
  output = run(command) catch e {
    // The name of a patch or a file can say where a place is.
    is_shared = readers(command) == :anyone
    return match e {
      Mistake(mistake) => complain(1, mistake.describe())
      commands.Refused(_) if is_shared =>
        complain(1, "a plan is refused: run without --share to see why")
      commands.Refused(refused) => complain(1, refused.message)
      commands.Disagreement(found) => complain(4, "bug: the versions differ on {found.about}")
      io.Error(_) if is_shared =>
        complain(2, "the site file can't be read: run without --share to see why")
      io.Error(error) => complain(2, "{error}")
    }
  }

  print(output) catch e { return complain(3, "the output is incomplete: {e}") }
  0
}
