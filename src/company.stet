// The staff and the offices that are in use, which follow their files as those change.
import cores
import io
import settings
import system
import tasks
import ./directory { Directory }
import ./offices { Offices }
import ./staff
import ./staff_rows { BadRow }

const check_interval = 2s
const max_logged_rows = 100

pub data Company { directory: Frozen<Directory>, offices: Frozen<Offices> }
pub data Files { staff: Path, offices: Path }

// A reload swaps all that came from its file, so a request never sees part of one.
pub shared port Current = Latest { get, set_directory, set_offices }

pub data Latest { company: Company }

fn Latest.get(self) -> Company { @company }

fn Latest.set_directory(edit self, take people: Frozen<Directory>) { @company.directory = people }

fn Latest.set_offices(edit self, take networks: Frozen<Offices>) { @company.offices = networks }

pub fn Files.load(self) -> Company fails settings.Invalid | io.Error {
  Company { directory: load_staff(@staff), offices: load_offices(@offices) }
}

// Runs until it's canceled. The files are followed separately, so that a mistake in one can't keep
// a person or a network from being taken out of the other.
pub fn Files.follow(self) {
  _ = tasks.all(
    () => settings.on_reload(
      [@staff],
      check_interval,
      _ => load_staff(@staff),
      people => Current.set_directory(people),
    ),
    () => settings.on_reload(
      [@offices],
      check_interval,
      _ => load_offices(@offices),
      networks => Current.set_offices(networks),
    ),
  )
}

// Startup and reloads both use this, so a restart can't refuse a file that was being served. A bad
// row is left out. Keeping the last good directory would keep whoever was just unlisted.
fn load_staff(path: Path) -> Frozen<Directory> fails settings.Invalid | io.Error {
  file = io.read(path)

  // Phones go on getting answers while a large file is parsed.
  (people, bad_rows) =
    cores.compute(() => parse_staff(file)) else fail invalid("--staff", "loading was interrupted")
  log_bad_rows(bad_rows)
  Frozen.of(people)
}

// The staff file reaches the phones only through this, and only as a directory, which has no trace
// of the unlisted.
fn parse_staff(file: [u8]) -> (Directory, List<BadRow>) fails settings.Invalid {
  claim if succeeds { identical(result.0, Directory(staff.parse(file).employees)) }

  roster = staff.parse(file) catch e { fail invalid("--staff", "{e}") }
  (Directory(roster.employees), roster.bad_rows)
}

fn log_bad_rows(rows: [BadRow]) {
  match rows.size {
    0 => {}
    1 => Log.line("--staff: 1 row was left out")
    else => Log.line("--staff: {rows.size} rows were left out")
  }

  for row in rows.first_items(max_logged_rows) { Log.line(system.unquoted_line("--staff: {row}")) }
}

fn load_offices(path: Path) -> Frozen<Offices> fails settings.Invalid | io.Error {
  Frozen.of(parse_offices(io.read(path)))
}

fn parse_offices(file: [u8]) -> Offices fails settings.Invalid {
  claim if succeeds { identical(result, offices.parse(file)) }

  offices.parse(file) catch e { fail invalid("--offices", "{e}") }
}

fn invalid(option: Literal, reason: Str) -> settings.Invalid {
  settings.invalid(option, system.unquoted_line(reason))
}
