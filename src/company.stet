// The staff and the offices that are in use, which follow their files as those change.
import cores
import io
import settings
import system
import tasks
import ./directory { Directory }
import ./offices { Offices }
import ./staff

const check_interval = 2s

pub data Company { directory: Frozen<Directory>, offices: Frozen<Offices> }
pub data Files { staff: Path, offices: Path }

// A reload swaps all that came from its file, so a request never sees part of one.
pub shared port Current = Latest { get, set_directory, set_offices }

pub data Latest { company: Company }

fn Latest.get(self) -> Company { @company }

fn Latest.set_directory(edit self, take people: Frozen<Directory>) { @company.directory = people }

fn Latest.set_offices(edit self, take networks: Frozen<Offices>) { @company.offices = networks }

pub fn Files.load(self) -> Company fails settings.Invalid | io.Error {
  Company { directory: Frozen.of(parse_staff(io.read(@staff))), offices: load_offices(@offices) }
}

// Runs until it's canceled. The files are followed separately, so that a mistake in one can't keep
// a person or a network from being taken out of the other.
pub fn Files.follow(self) {
  _ = tasks.all(
    () => settings.on_reload(
      [@staff],
      check_interval,
      _ => reload_staff(@staff),
      people => Current.set_directory(people),
    ),
    () => settings.on_reload(
      [@offices],
      check_interval,
      _ => load_offices(@offices),
      networks => Current.set_offices(networks),
    ),
  )
}

// A bad row is left out. Keeping the last good directory would keep whoever was just unlisted.
fn reload_staff(path: Path) -> Frozen<Directory> fails settings.Invalid | io.Error {
  file = io.read(path)

  // Phones go on getting answers while a large file is parsed.
  people = cores.compute(() => Frozen.of(parse_staff(file))) catch e {
    rest = cores.compute(() => Frozen.of(salvage_staff(file)))
    Log.line("reload: bad rows are left out until they're mended, and the first is: {e}")
    rest
  }

  people else fail invalid("--staff", "loading was interrupted")
}

// The staff file reaches the server only through this or `salvage_staff`, and only as a directory,
// which has no trace of the unlisted.
fn parse_staff(file: [u8]) -> Directory fails settings.Invalid {
  claim if succeeds {
    file.utf8() is some(text) and identical(result, Directory(staff.parse(text)))
  }

  text = file.utf8() else fail invalid("--staff", "the file isn't all UTF-8")
  Directory(staff.parse(text) catch e { fail invalid("--staff", "{e}") })
}

fn salvage_staff(file: [u8]) -> Directory fails settings.Invalid {
  claim if succeeds { identical(result, Directory(staff.good_rows(file))) }

  Directory(staff.good_rows(file) catch e { fail invalid("--staff", "{e}") })
}

fn load_offices(path: Path) -> Frozen<Offices> fails settings.Invalid | io.Error {
  Frozen.of(parse_offices(io.read_text(path)))
}

fn parse_offices(text: Str) -> Offices fails settings.Invalid {
  claim if succeeds { identical(result, offices.parse(text)) }

  offices.parse(text) catch e { fail invalid("--offices", "{e}") }
}

fn invalid(option: Literal, reason: Str) -> settings.Invalid {
  settings.invalid(option, system.unquoted_line(reason))
}
