// The staff and the offices that are in use, which follow their files as those change.
import cores
import io
import settings
import system
import ./directory { Directory }
import ./offices { Offices }
import ./staff

const check_interval = 2s

pub data Company { directory: Directory, offices: Offices }
pub data Files { staff: Path, offices: Path }

// A reload swaps the whole value, so a request never sees part of one.
pub shared port Current = Latest { get, set }

pub data Latest { company: Frozen<Company> }

fn Latest.get(self) -> Frozen<Company> { @company }

fn Latest.set(edit self, take company: Frozen<Company>) { @company = company }

pub fn Files.load(self) -> Frozen<Company> fails settings.Invalid | io.Error {
  staff_text = io.read_text(@staff)
  offices_text = io.read_text(@offices)

  // Phones go on getting answers while a large file is parsed.
  cores.compute(() => Frozen.of(parse(staff_text, offices_text)))
    else fail settings.invalid("--staff", "loading was interrupted")
}

fn parse(staff_text: Str, offices_text: Str) -> Company fails settings.Invalid {
  // The staff file reaches the server only as a directory, which has no trace of the unlisted.
  claim if succeeds {
    identical(result.directory, Directory(staff.parse(staff_text)))
      and identical(result.offices, offices.parse(offices_text))
  }

  employees = staff.parse(staff_text) catch e {
    fail settings.invalid("--staff", system.unquoted_line("{e}"))
  }

  networks = offices.parse(offices_text) catch e {
    fail settings.invalid("--offices", system.unquoted_line("{e}"))
  }

  Company { directory: Directory(employees), offices: networks }
}

// Runs until it's canceled. A bad file is logged, and the last good ones stay in use.
pub fn Files.follow(self) {
  settings.on_reload(
    [@staff, @offices],
    check_interval,
    _ => @load(),
    company => Current.set(company),
  )
}
