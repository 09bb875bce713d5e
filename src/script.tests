fn text_for(commands: [Text], environment: [Variable] = []) -> Text {
  Script { environment, commands }.shell_text(Aliases(), [])
}

test "simple commands are written as they are" {
  environment = [Variable { name: "CC", value: "gcc" }, Variable { name: "FLAGS", value: "-O2 $x" }]
  expect text_for(["./configure", "make -j4"], environment)
    == "export CC=gcc && export FLAGS='-O2 $x' && ./configure && make -j4"
}

test "any other command is kept apart from its neighbors" {
  expect text_for(["a", "b || c", "d # e", "", "f"])
    == ["a", "eval 'b || c'", "eval 'd # e'", "eval ''", "f"].join("; (exit $?) && ")
}

// test/commands.stet can't try this one, since only some images' /bin/sh has it.
expect text_for(["source a", "b"]) == "source a; (exit $?) && b"
