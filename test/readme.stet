// Follows README.md's steps for a new program, and runs each of its examples as a newcomer would.
import io
import ./support/shells { check, output_of }

// The page's code blocks in this language.
fn blocks_in(page: Str, language: Str) -> List<Text> {
  page.split_text("```{language}\n").list()[1..].map(rest => "{rest.cut_text("```").0}")
}

// With nothing in its cache, stet takes about half a minute over the package.
fn run_in(folder: Str, script: Str) -> Text {
  output_of(
    ["/bin/sh", "-c", `set -e; package=$PWD; cd "$1"; ` + script, "sh", folder],
    timeout: 10m,
  )
}

fn main() {
  readme = io.read_text("README.md")
  setup = blocks_in(readme, "sh")[0].replace("PATH/TO/THIS/FOLDER", `"$package"`)
  io.with_temp_folder(temp => {
    _ = run_in("{temp}", setup)

    for index, example in blocks_in(readme, "stet") {
      io.save("{temp}/hello/src/main.stet", example)
      printed = run_in("{temp}/hello", "stet run")
      if index == 0 { check(printed, blocks_in(readme, "dockerfile")[0]) }

      // A comment after a call to print says what it prints.
      said = example.lines().filter_map(line => line.cut_text(")  // ").1)
      if not said.is_empty() { check(printed, said.join("\n") + "\n") }
    }
  })
}
