// Works out which folders may hold an imported package, as the go command would look for it.

// Where Go is installed, and where it keeps the modules that it has downloaded.
pub data Toolchain { root: Text, module_cache: Text }

type Origin = local(folder: Text) | downloaded(path: Text, version: Text)

// A go.mod file. `origins` says where each module comes from, by its path.
pub type Module { folder: Text, origins: Map<Text, Origin> }

// Returns each directive's words, with the verb of a block such as `require ( … )` on every line.
fn directives(text: Str) -> List<List<Text>> {
  var found = List<List<Text>>(), block = List<Text>()
  for line in text.lines() {
    code = line.cut_text("//").0.replace("(", " ( ")
    words: List<Text> = code.words().map(word => copy word.trim_chars("\""))
    match words {
      [] => {}
      [verb, "("] => block = [verb]
      [")"] => block = []
      else => found.push(block + words)
    }
  }

  found
}

pub fn Module.parse(folder: Str, text: Str) -> Module {
  var origins = Map<Text, Origin>()
  for words in directives(text) {
    match words {
      ["module", path] => origins[path] = :local(folder)
      ["require", path, version] => _ = origins.get_or_insert(path, :downloaded(path, version))
      ["replace", path, "=>", to] | ["replace", path, _, "=>", to] => {
        origins[path] = :local(if to.starts_with("/") { to } else { "{folder}/{to}" })
      }
      ["replace", path, "=>", to, version] | ["replace", path, _, "=>", to, version] => {
        origins[path] = :downloaded(to, version)
      }
      else => {}
    }
  }

  Module { folder, origins }
}

// The module cache writes each capital letter as ! and its lower case.
fn cache_name(text: Str) -> Text {
  var name = ""
  for char in text.chars {
    if char is 'A'..='Z' { name.push('!') }
    name.push_char(char.lower_ascii())
  }

  name
}

// Returns the folders in the order to try them. Of two modules whose paths fit, the longer is
// first.
pub fn Module.folders_for(self, import_path: Str, toolchain: Toolchain) -> List<Text> {
  var folders: List<Text> = ["{@folder}/vendor/{import_path}"]
  for path in @origins.keys().sorted_by(path => -path.size) {
    rest = import_path.strip_prefix(path) else continue
    if not rest.is_empty() and not rest.starts_with("/") { continue }
    folders.push(match @origins[path] {
      :local(folder) => "{folder}{rest}"
      :downloaded(module, version) => {
        "{toolchain.module_cache}/{cache_name(module)}@{cache_name(version)}{rest}"
      }
    })
  }

  folders
}

// `modules` has the importer's own module first, and then those beside it, as in a workspace.
pub fn Toolchain.folders_for(self, import_path: Str, modules: [Module]) -> List<Text> {
  ["{@root}/src/{import_path}"]
    + modules.flat_map(module => module.folders_for(import_path, self))
    + ["{@root}/src/vendor/{import_path}"]
}
