// Files that are refused, for a mistake or for a byte that isn't UTF-8.
import random
import server/scenarios { CommandResult, run_command, write_file }
import ../main { Files, with_files }
import ./samples { ashby, five_places, fork, square_from }

// All of these are UTF-8, and each counts as one line, though most are mistakes in some file.
const valid_lines: List<Text> = [
  "",
  "# North",
  "town \u{c9}vry: 30,5",
  "at 0: 0,0",
  "# \u{fffd} \u{1f329}",
  "a\rb\u{85}c\u{2028}d",
]

const not_utf8: List<List<u8>> = [
  [0xc9],                    // É in Latin-1
  [0x85],                    // the end of a character, with no start
  [0xf0, 0x9f, 0x8c],        // the start of one, with no end
  [0xc0, 0x8a],              // a line feed in too many bytes
  [0xed, 0xa0, 0x80],        // a surrogate
  [0xf4, 0x90, 0x80, 0x80],  // beyond the last character
  [0xff, 0xfe],              // how UTF-16 starts
]

fn valid_line(edit rng: random.Rng) -> Text { valid_lines[rng.below(valid_lines.size)] }

// A file that stops being UTF-8 on line `first`. Later lines may be damaged too.
fn damaged_from(edit rng: random.Rng, first: Int) -> List<u8> {
  var contents = List<u8>()
  if rng.below(2) == 0 { contents.extend("\u{feff}") }
  last = first + rng.below(3)
  for line in 1..=last {
    contents.extend(valid_line(edit rng))
    if line == first or (line > first and rng.below(2) == 0) {
      contents.extend(not_utf8[rng.below(not_utf8.size)])
      contents.extend(valid_line(edit rng))
    }

    if line < last or rng.below(2) == 0 { contents.extend(["\n", "\r\n"][rng.below(2)]) }
  }

  contents
}

test "a mistake names its file and line, and no timetable is printed" with scenarios {
  with_files(Files { places: five_places, latest: fork }, () => {
    write_file("bad", "{fork}\nat 9: 0,0")
    expect run_command("places bad") == CommandResult {
      exit_code: 1,
      stderr: "stormline: bad:4: minute 9 isn't later than minute 15\n",
    }

    expect run_command("places latest -p bad") == run_command("places bad")
    write_file("empty", "")
    expect run_command("empty latest")
      == CommandResult { exit_code: 1, stderr: "stormline: empty: there are no towns or roads\n" }
  })
}

test "a previous outline that crosses itself is refused with its line" with scenarios {
  earlier = "at 0: 0,0\n\n# Two corners are swapped.\noutline: 0,0 10,10 10,0 0,10\nat 30: 30,0\n"
  with_files(Files { places: ashby, latest: square_from(0, 0, 30), earlier }, () => {
    expect run_command("places latest --previous earlier") == CommandResult {
      exit_code: 1,
      stderr: "stormline: earlier:4: the outline runs into itself: "
        + "the edge from 0,0 to 10,10 meets the edge from 10,0 to 0,10\n",
    }
  })
}

test "a name that looks like an earlier one is refused with its line" with scenarios {
  places = "town \u{c9}loi Bay: 20,5\ntown Carlow: 25,5\ntown E\u{301}loi\u{a0}Bay: 30,5\n"
  with_files(Files { places, latest: square_from(0, 0, 30) }, () => {
    expect run_command("places latest") == CommandResult {
      exit_code: 1,
      stderr: "stormline: places:3: the town on line 1 has the same name\n",
    }
  })
}

test "a byte that isn't UTF-8 is refused with its line" with scenarios {
  with_files(Files { places: five_places, latest: fork }, () => {
    write_file("places.txt", concat(["{ashby}\ntown Carlow: 40,5\ntown ", [0xc9], "vry: 30,5\n"]))
    expect run_command("places.txt latest")
      == CommandResult { exit_code: 2, stderr: "stormline: places.txt:3: it isn't UTF-8 text\n" }
  })
}

test "any file that isn't UTF-8 is refused at its first damaged line" (seed: u64) with scenarios {
  var rng = random.new(seed)
  line = 1 + rng.below(12)
  contents = damaged_from(edit rng, line)
  with_files(Files { places: five_places, latest: fork }, () => {
    write_file("bad", contents)
    for command in ["bad latest", "places bad", "places latest -p bad"] {
      expect run_command(command)
        == CommandResult { exit_code: 2, stderr: "stormline: bad:{line}: it isn't UTF-8 text\n" }
    }
  })
}
