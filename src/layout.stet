// Finds which of the files that were read an import refers to. A module's place is its absolute
// path without `.py` or `/__init__.py`, so a package is at its folder.
import ./syntax { Import }

pub type Layout {
  files: Map<Text, Size> = Map(),  // by place
  packages: Set<Text> = Set(),
  folders: Set<Text> = Set(),
  standard_modules: Set<Text>,

  // For each name that an absolute import can begin with, the folders that it's in.
  roots: Map<Text, List<Text>> = Map(),
}

fn folder_of(path: Str) -> Str { path.cut_last('/').0 }

fn below(folder: Str, names: [Text]) -> Text { folder + names.map(name => "/{name}").join("") }

pub fn place_of(location: Str) -> Str {
  location.strip_suffix("/__init__.py") else location.trim_suffix(".py")
}

// Returns the place that a relative import names, whether or not it was read.
pub fn relative(module: Import, importer: Str) -> Text {
  var folder = importer
  for _ in 0..module.level { folder = folder_of(folder) }
  below(folder, module.path)
}

// Takes each file's absolute path. A file is known by its position here.
pub fn Layout.of(locations: [Text], standard_modules: [Text]) -> Layout {
  var layout = Layout { standard_modules: Set.of(standard_modules) }
  for file, location in locations {
    place = place_of(location)
    is_package = location.ends_with("/__init__.py")
    if is_package { layout.packages.add(place) }

    // As in Python, a package hides a file of the same name.
    if is_package or not layout.files.has(place) { layout.files[place] = file }
  }

  for location in locations { layout.add_folders(place_of(location)) }
  layout
}

fn Layout.add_folders(edit self, place: Str) {
  var folder = "", is_in_package = false
  for name in place.trim_prefix("/").split('/') {
    @folders.add(folder)
    if @packages.has(folder) { is_in_package = true }
    if not is_in_package { @roots.get_or_insert(name, []).push_unique(folder) }
    folder.add("/{name}")
  }
}

pub fn Layout.file_at(self, place: Str) -> Size? { @files.get(place) }

pub fn Layout.has(self, place: Str) -> Bool { @files.has(place) or @folders.has(place) }

// Returns the place of the imported module, or none if it wasn't read or could be one of several.
pub fn Layout.find(self, module: Import, importer: Str) -> Text? {
  if module.level == 0 { return @find_absolute(module.path, importer) }
  place = relative(module, importer)
  if @has(place) { place } else { none }
}

fn is_above(root: Str, importer: Str) -> Bool { importer.starts_with("{root}/") }

// Python has its standard modules anyway, so a namesake elsewhere, or a mere folder, isn't meant.
fn Layout.may_supply(self, root: Str, name: Str, importer: Str) -> Bool {
  not @standard_modules.has(name) or (is_above(root, importer) and @files.has("{root}/{name}"))
}

fn Layout.find_absolute(self, path: [Text], importer: Str) -> Text? {
  own_place = place_of(importer)
  name = try path.first()
  var roots = (try @roots.get(name)).filter(root => {
    // A logging.py that imports logging means some other one.
    place = below(root, path)
    @has(place)
      and (place != own_place or @packages.has(place))
      and @may_supply(root, name, importer)
  })

  // A folder with no __init__.py only counts if there's no real module.
  real = roots.filter(root => @files.has(below(root, path)))
  if not real.is_empty() { roots = real }
  if roots is [only] { return below(only, path) }

  nearest = try roots.filter(root => is_above(root, importer)).max_by(root => root.size)
  below(nearest, path)
}
