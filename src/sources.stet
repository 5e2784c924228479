// Finds and reads the Go packages in a folder, and the packages that they import.
import exec
import io
import system
import ./golang { Golang, Package, SourceFile }
import ./modules { Module, Toolchain }

// Go code names the folders that it imports, and they can be anywhere.
fn path_of(text: Str) -> Path { system.any_path(text) }

fn joined(folder: Str, name: Str) -> Text {
  if folder == "." { name } else { "{folder.trim_suffix("/")}/{name}" }
}

// These are the names that the go command passes over too.
fn is_hidden(name: Str) -> Bool { name.starts_with(".") or name.starts_with("_") }

fn is_searched(folder_name: Str) -> Bool {
  not is_hidden(folder_name) and folder_name != "vendor" and folder_name != "testdata"
}

fn is_source(file_name: Str) -> Bool {
  file_name.ends_with(".go") and not file_name.ends_with("_test.go") and not is_hidden(file_name)
}

// No folder or file was passed over because it couldn't be read.
pub spec fn is_all_read() -> Bool {
  io.list never failed and io.read never failed and io.read_text never failed
}

data Sources { files: List<SourceFile> = [], imports: Set<Text> = Set() }

fn read_sources(folder: Str) -> Sources {
  claim fails or is_all_read()

  var sources = Sources {}
  for entry in io.list(path_of(folder)) {
    if entry.stat.kind is not :file | :link or not is_source(entry.name) { continue }
    name = joined(folder, entry.name)
    file = SourceFile { name, contents: io.read(path_of(name)) }
    sources.imports.extend(Golang.imports_of(file) else continue)
    sources.files.push(file)
  }

  sources
}

// Returns `top` and the folders below it, without following links.
fn folders_from(top: Str) -> List<Text> {
  claim fails or is_all_read()

  var folders: List<Text> = [top]
  for entry in io.list(path_of(top)) {
    if entry.stat.kind is :folder and is_searched(entry.name) {
      folders.append(folders_from(joined(top, entry.name)))
    }
  }

  folders
}

// Go itself treats an empty variable as unset.
fn nonempty(setting: system.Setting?) -> Text? {
  text = "{try setting}"
  if text.is_empty() { none } else { text }
}

fn installed_root() -> Text? {
  command = io.real_path(try exec.which("go"))
  copy try command.strip_suffix("/bin/go")
}

fn find_toolchain() -> Toolchain {
  go_path = nonempty(Env.get("GOPATH")) else "{nonempty(Env.get("HOME")) else ""}/go"
  Toolchain {
    root: nonempty(Env.get("GOROOT")) else installed_root() else "/usr/local/go",
    module_cache: nonempty(Env.get("GOMODCACHE")) else "{go_path.cut(':').0}/pkg/mod",
  }
}

// Returns the nearest folder that has a go.mod, from `folder` upward.
fn module_folder(folder: Str) -> Text? {
  var above = io.real_path(path_of(folder))
  while not io.exists(path_of("{above}/go.mod")) {
    if above.is_empty() { return none }
    above = copy above.cut_last('/').0
  }

  above
}

type Loader {
  toolchain: Toolchain,
  packages: List<Package> = [],
  wanted: List<Set<Text>> = [],       // The import paths of each package.
  indexes: Map<Text, Size?> = Map(),  // The package in each folder that was read, by its real path.
}

// Returns the index of the folder's package, or none if it has no Go files.
fn Loader.add(edit self, folder: Str, is_checked: Bool) -> Size? {
  real_path = io.real_path(path_of(folder))
  if @indexes.get(real_path) is some(known) { return known }
  Sources { files, imports } = read_sources(folder)
  index: Size? = if files.is_empty() { none } else { @packages.size }
  @indexes[real_path] = index
  if index is not none {
    @packages.push(Package { folder, files, imports: Map(), is_checked })
    @wanted.push(imports)
  }

  index
}

fn Loader.find(edit self, import_path: Str, modules: [Module]) -> Size? {
  claim fails or is_all_read()

  for folder in @toolchain.folders_for(import_path, modules) {
    path = path_of(folder)
    if not path.is_valid() or io.stat(path)?.kind != :folder { continue }
    if @add(folder, is_checked: false) is some(index) { return index }
  }

  none
}

// An import that isn't found is left out, and go/types then reports it.
fn Loader.add_imports(edit self, importer: Size, modules: [Module]) {
  claim fails or is_all_read()

  for import_path in replace(edit @wanted[importer], Set()) {
    imported = @find(import_path, modules) else continue
    @packages[importer].imports[import_path] = imported
    if not @packages[imported].is_checked { @add_imports(imported, modules) }
  }
}

// Returns the packages in `top` and below it, and then all that they import.
pub fn load(top: Str) -> List<Package> {
  claim fails or is_all_read()

  var loader = Loader { toolchain: find_toolchain() }
  var modules = Map<Text, Module>(), homes = List<Text?>()
  for folder in folders_from(top) {
    if loader.add(folder, is_checked: true) is none { continue }
    home = module_folder(folder)
    if home is some(found) and not modules.has(found) {
      modules[found] = Module.parse(found, io.read_text(path_of("{found}/go.mod")))
    }

    homes.push(home)
  }

  for index, home in homes {
    nearest_first = modules.keys().sorted_by(folder => home != folder)
    loader.add_imports(index, nearest_first.map(folder => modules[folder]))
  }

  loader.packages
}
