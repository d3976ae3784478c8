test "an interpreter is known in any folder, and with any version number" {
  name = each("sh", "bash", "dash", "perl", "php", "python", "ruby", "node")
  expect role_of(each("", "/opt/x/", "./") + name + each("", "3", "5.36.0", "-18")) == :interpreter
}

test "a name that only resembles an interpreter's is a plain program" {
  expect role_of(each("ssh", "sha1sum", "python3-config", "sh-", "php.", "/python/job")) == :plain
}
