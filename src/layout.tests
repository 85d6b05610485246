fn found(locations: [Text], importer: Str, dotted: Str) -> Text? {
  name = dotted.trim_chars(".")
  path: List<Text> = name.split('.').filter(part => not part.is_empty()).map(part => "{part}")
  Layout.of(locations, ["queue"])
    .find(Import { level: Size(dotted.size - name.size), path }, importer)
}

const shop: List<Text> = [
  "/shop/run.py", "/shop/shop/__init__.py", "/shop/shop/json.py", "/shop/shop/ui/button.py",
]

expect found(shop, "/shop/run.py", "shop") == "/shop/shop"
expect found(shop, "/shop/run.py", "shop.ui.button") == "/shop/shop/ui/button"
expect found(shop, "/shop/run.py", "shop.missing") is none
expect found(shop, "/shop/shop/__init__.py", ".json") == "/shop/shop/json"
expect found(shop, "/shop/shop/ui/button.py", "..") == "/shop/shop"
expect found(shop, "/shop/run.py", ".......json") is none

test "a package's module isn't mistaken for a top-level one" {
  expect found(shop, "/shop/run.py", "json") is none
  expect found(shop, "/shop/run.py", "button") is none
}

test "of two modules with one name, only the importer's own is chosen" {
  files: List<Text> = ["/a/base.py", "/b/base.py"]
  expect found(files, "/b/app.py", "base") == "/b/base"
  expect found(files, "/c/app.py", "base") is none
}

test "a file doesn't import itself" {
  expect found(["/a/logging.py"], "/a/logging.py", "logging") is none
}

test "a package hides a file of the same name" {
  expect Layout.of(["/a.py", "/a/__init__.py"], []).file_at("/a") == 1
  expect Layout.of(["/a/__init__.py", "/a.py"], []).file_at("/a") == 0
}

test "a standard module is only hidden by a module or a package beside or above the importer" {
  expect found(["/a/queue.py"], each("/a/app.py", "/a/b/app.py"), "queue") == "/a/queue"
  expect found(["/a/queue.py"], each("/app.py", "/ab/app.py"), "queue") is none
  expect found(["/a/queue/jobs.py"], "/a/app.py", "queue.jobs") is none
  expect found(["/a/base.py"], "/b/app.py", "base") == "/a/base"
}
