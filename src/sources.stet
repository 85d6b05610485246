// Reads the Python files that the user named, and those in the folders that they named.
import io
import ./names { Source }
import ./syntax { Syntax }

// A file that can't be read leaves a complaint, and the rest are still read.
pub type Sources {
  pub read: List<Source> = [],
  pub complaints: List<Text> = [],
  locations: Set<Text> = Set(),
}

pub fn Sources.new() -> Sources { Sources {} }

pub fn Sources.add(edit self, path: Path, name: Str) {
  {
    match io.stat(path)?.kind {
      some(:folder) => @add_folder(path, name.trim_suffix("/"), io.real_path(path).trim_suffix("/"))
      some(:file) => @add_file(path, name, io.real_path(path))

      // A pipe has no real path, and a missing file is reported when it's read.
      else => @add_file(path, name, name)
    }
  } catch e {
    @complaints.push("{name}: {e.reason}")
  }
}

// Hidden folders and installed packages aren't the maintainer's own code.
fn is_own_code(below: Str) -> Bool {
  not below.split('/').any(part => part.starts_with(".") or part == "site-packages")
}

fn Sources.add_folder(edit self, folder: Path, name: Str, location: Str) {
  prefix = if name == "." { "" } else { "{name}/" }
  entries = io.walk(folder, is_own_code, on_failure: (below, e) => {
    @complaints.push("{prefix}{below}: {e.reason}")
  })

  files = entries.filter(entry => {
    entry.name.ends_with(".py") and is_own_code(entry.name) and entry.stat.kind is :file | :link
  })

  if files.is_empty() { @complaints.push("{name}: no Python files") }
  for file in files {
    @add_file(file.path, prefix + file.name, "{location}/{file.name}")
  }
}

fn Sources.add_file(edit self, path: Path, name: Str, location: Str) {
  if @locations.has(location) { return }
  @locations.add(location)

  bytes = io.read(path) catch e { return @complaints.push("{name}: {e.reason}") }
  module = Syntax.parse(bytes) catch e {
    place = if e.line is some(line) { "{name}:{line}" } else { "{name}" }
    return @complaints.push("{place}: {e.message}")
  }

  @read.push(Source { name, location, module })
}
