test folder_of {
  "a/b/plan" => "a/b"
  "plan"     => ""
  "/mnt/a"   => "/mnt"
  "/mnt"     => "/"
}

test "a path's folder and name join to make the path" {
  path = each("a/b/plan", "plan", "/mnt/a", "/mnt", "/", "")
  expect join(folder_of(path), name_of(path)) == path and not name_of(path).has('/')
}
