// Checks that README.md's examples run as they're shown.
import server/scenarios { write_file }
import ../setup { printed, with_command }

const readme: Str = embed "../../README.md"
const samples = embed "../../examples/"

// Returns the indented lines from here on, without their indent.
fn block_at(lines: [Str]) -> Text {
  size =
    lines.find_where(line => not line.is_empty() and not line.starts_with("    ")) else lines.size
  lines[..size].map(line => line.trim_prefix("    ")).join("\n").trim_end() + "\n"
}

test "README.md's commands print what it shows" with scenarios {
  lines = readme.lines()
  with_command(() => {
    for (name, contents) in samples { write_file("examples/{name}", contents) }

    var count = 0
    for at, line in lines {
      options = line.strip_prefix("    $ out/legs ") else continue
      expect printed("", options) == block_at(lines[at + 1..])
      count += 1
    }

    expect count == 3

    story =
      lines.find_where(line => line.starts_with("    Call L7 ")) else panic("it shows one call")
    expect printed("", "examples/morning.csv").contains(block_at(lines[story..]))
  })
}
