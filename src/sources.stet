// Finds and reads the Go packages in a folder.
import io
import system
import ./golang { Golang, Package, SourceFile }

// Go code names the folders that it imports, and they can be anywhere.
fn path_of(text: Str) -> Path { system.any_path(text) }

fn joined(folder: Str, name: Str) -> Text {
  if folder == "." { name } else { "{folder.trim_suffix("/")}/{name}" }
}

// These are the names that the go command passes over too.
fn is_hidden(name: Str) -> Bool { name.starts_with(".") or name.starts_with("_") }

fn is_searched(folder_name: Str) -> Bool {
  not is_hidden(folder_name) and folder_name != "vendor" and folder_name != "testdata"
}

fn is_source(file_name: Str) -> Bool {
  file_name.ends_with(".go") and not file_name.ends_with("_test.go") and not is_hidden(file_name)
}

fn read_sources(folder: Str) -> List<SourceFile> {
  var files = List<SourceFile>()
  for entry in io.list(path_of(folder)) {
    if entry.stat.kind is not :file | :link or not is_source(entry.name) { continue }
    name = joined(folder, entry.name)
    file = SourceFile { name, contents: io.read(path_of(name)) }
    if Golang.is_built(file) { files.push(file) }
  }

  files
}

// Returns `top` and the folders below it, without following links.
fn folders_from(top: Str) -> List<Text> {
  var folders: List<Text> = [top]
  for entry in io.list(path_of(top)) {
    if entry.stat.kind is :folder and is_searched(entry.name) {
      folders.append(folders_from(joined(top, entry.name)))
    }
  }

  folders
}

// Returns the packages in `top` and below it.
pub fn load(top: Str) -> List<Package> {
  var packages = List<Package>()
  for folder in folders_from(top) {
    files = read_sources(folder)
    if not files.is_empty() { packages.push(Package { folder, files }) }
  }

  packages
}
