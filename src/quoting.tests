test "simple commands are written as they are" {
  expect shell_script([("CC", "gcc"), ("FLAGS", "-O2 $x")], ["./configure", "make -j4"])
    == "export CC=gcc && export FLAGS='-O2 $x' && ./configure && make -j4"
}

test "any other command is kept apart from its neighbors" {
  expect shell_script([], ["a", "b || c", "d # e", "", "f"])
    == ["a", "eval 'b || c'", "eval 'd # e'", "eval ''", "f"].join("; (exit $?) && ")
}

// test/shell.stet can't try this one, since only some images' /bin/sh has it.
expect shell_script([], ["source a", "b"]) == "source a; (exit $?) && b"

expect json_array(["sh", "a\n\"b\""]) == `["sh", "a\n\"b\""]`
expect docker_word("/app/bin") == "/app/bin"
expect docker_word("") == `""`
expect docker_word(`a "$b" 'c' \`) == `"a \"\$b\" 'c' \\"`

test "a copy names just one file, whatever is in its name" {
  expect copy_arguments("src/main.go", "/app") == "src/main.go /app"
  expect copy_arguments("--from=x", "/app") == `["./--from=x", "/app"]`
  expect copy_arguments("<<END", "/app") == `["./<<END", "/app"]`
  expect copy_arguments("/out/[id].js", "/app/[id].js") == `["/out/[[]id].js", "/app/[id].js"]`
  expect copy_arguments("it's $5", "/app/a b") == `["./it\\'s \\$5", "/app/a b"]`
}
