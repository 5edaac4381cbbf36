// The command line, the files and the exit codes. The bytes of an outage's list are called `outage`
// here, since `list` is a command.
import cli
import io
import ./listing { listing }
import ./marking { mark }
import ./outage { Rejection }
import ./page { Flaw }
import ./report { report }
import ./sides { Side }

const exit_refused: u8 = 1
const exit_out_of_date: u8 = 1
const exit_file_error: u8 = 2
const exit_report_lost: u8 = 3

// Marks plugged tubes on a hand-drawn text map of a condenser.
type Command =
  // carry out a list, and refresh the map
  | mark(map: cli.File, list: cli.FileOrDash?, MarkOptions)
  | check(map: cli.File)              // say whether a map's inspection marks and totals are right
  | list(map: cli.File, ListOptions)  // print a map's plugs and the tubes to inspect, as a list

data MarkOptions {
  dry_run: Bool,  // print the report, but don't save the map
}

data ListOptions {
  from: Side?,  // count positions from this side, and not in the map's numbering
}

Command is cli.Cli
MarkOptions is cli.Cli { dry_run as "-n --dry-run" }
ListOptions is cli.Cli { from as "--from SIDE" }

// A run writes at most once, and only in `update_map`, which replaces the whole map or none of it.
claim never uses files except [files.read, io.update]
claim never uses io.update except [update_map]
claim before io.update(_, _, _, _) { not io.update called }

data Outcome { report: Text, is_changed: Bool }

// Returns the new map too.
fn work_out(map: [u8], outage: [u8]) -> (List<u8>, Outcome) {
  claim if succeeds {
    result.0 == mark(map, outage).map and result.1.is_changed == (result.0 != map)
  }

  marking = mark(map, outage)
  (marking.map, Outcome { report: report(marking), is_changed: marking.map != map })
}

// Runs on the same map take turns, so that neither loses the other's marks.
fn update_map(path: Path, outage: [u8]) -> Outcome {
  claim before io.update(saved, _, _, _) { saved == path }
  claim if succeeds { io.update returned _ }

  var outcome: Outcome? = none
  io.update(path, contents => {
    // What's saved is what `mark` makes of the file and the whole list.
    claim if succeeds { contents is some(map) and result == mark(map, outage).map }

    (new_map, latest) = work_out(contents else fail io.error(path, :missing), outage)
    outcome = latest
    new_map
  })

  outcome else panic("an update that succeeds has called its closure")
}

fn finish(outcome: Outcome, verdict: Str, exit_code: u8) -> u8 {
  io.write_stdout("{outcome.report}{verdict}\n") catch e {
    io.print_error("tubemap: the report was lost: {e}\n{verdict}")
    return exit_report_lost
  }

  exit_code
}

fn run_mark(map: Path, outage: [u8]?, is_dry_run: Bool) -> u8 {
  claim if is_dry_run { io.update never called }
  claim if succeeds and not is_dry_run {
    any update_map(path, given) returned _ { path == map and given == (outage else []) }
  }

  bytes = outage else []
  var outcome = if is_dry_run { work_out(io.read(map), bytes).1 } else { update_map(map, bytes) }
  if outage is none {
    outcome.report.add("No list was given, so no tube was plugged or restored.\n")
  }

  if not outcome.is_changed { return finish(outcome, "The map is up to date.", 0) }
  finish(
    outcome,
    if is_dry_run { "Dry run: the map wasn't saved." } else { "The map is saved." },
    0,
  )
}

fn run_check(map: Path) -> u8 {
  claim never uses files except [files.read]

  outcome = work_out(io.read(map), "").1
  if not outcome.is_changed { return finish(outcome, "The map is up to date.", 0) }
  finish(outcome, "The map is out of date. `tubemap mark` will refresh it.", exit_out_of_date)
}

fn run_list(map: Path, from: Side?) -> u8 {
  claim never uses files except [files.read]

  text = listing(io.read(map), from)
  io.write_stdout(text) catch e {
    return io.report(exit_report_lost, "tubemap: the list was lost: {e}")
  }

  0
}

fn refuse(input: Str, messages: [Text]) -> u8 {
  for message in messages { io.print_error("tubemap: in the {input}: {message}") }
  io.print_error("tubemap: nothing was changed")
  exit_refused
}

fn run(command: Command) -> u8 {
  claim if command is :mark(_, _, options) and options.dry_run { io.update never called }
  claim if command is :mark(_, _, options) and succeeds and not options.dry_run {
    io.update returned _
  }

  claim if command is :check(_) | :list(_, _) { io.update never called }
  claim before run_mark(_, outage, _) {
    if command is :mark(_, some(_), _) {
      any io.Reader.read_all(_, _) returned whole { outage == whole }
    }
  }

  match command {
    :mark(map, outage_file, options) => {
      outage = outage_file.map(file => io.reader_or_stdin(file.path()).read_all())
      run_mark(map.path(), outage, options.dry_run)
    }
    :check(map) => run_check(map.path())
    :list(map, options) => run_list(map.path(), options.from)
  }
}

fn main() -> u8 {
  command = cli.read<Command>("tubemap") catch e { return cli.report(e) }
  run(command) catch e {
    match e {
      Flaw(flaw) => refuse("map", [flaw.message])
      Rejection(rejection) => refuse("list", rejection.messages)
      io.Error(error) => io.report(exit_file_error, "tubemap: {error}")
    }
  }
}
