const go_mod = `
  module "example.com/app" // the app

  require example.com/app/api v0.0.0
  replace example.com/app/api => ../api
  replace example.com/old v1.0.0 => example.com/new v2.0.0

  require (
    github.com/BurntSushi/toml v1.3.0-RC1 // indirect
    example.com/old v1.0.0
  )
  `

// Leaves out the vendor folder, which always comes first.
fn folders(import_path: Str) -> List<Text> {
  toolchain = Toolchain { root: "/go", module_cache: "/mod" }
  copy Module.parse("/app", go_mod).folders_for(import_path, toolchain)[1..]
}

test folders {
  "example.com/app"            => ["/app"]
  "example.com/app/queue"      => ["/app/queue"]
  "example.com/app/api/v1"     => ["/app/../api/v1", "/app/api/v1"]
  "example.com/old/x"          => ["/mod/example.com/new@v2.0.0/x"]
  "github.com/BurntSushi/toml" => ["/mod/github.com/!burnt!sushi/toml@v1.3.0-!r!c1"]
  "example.com/apple"          => []
}
