expect json_array(["sh", "a\n\"b\""]) == `["sh", "a\n\"b\""]`
expect docker_word("/app/bin") == "/app/bin"
expect docker_word("") == `""`
expect docker_word(`a "$b" 'c' \`) == `"a \"\$b\" 'c' \\"`

test "a copy names just one file, whatever is in its name" {
  expect copy_arguments("src/main.go", "/app") == "src/main.go /app"
  expect copy_arguments("--from=x", "/app") == `["./--from=x", "/app"]`
  expect copy_arguments("<<END", "/app") == `["./<<END", "/app"]`
  expect copy_arguments("/out/[id].js", "/app/[id].js") == `["/out/[[]id].js", "/app/[id].js"]`
  expect copy_arguments("it's $5", "/app/a b") == `["./it\\'s \\$5", "/app/a b"]`
}
