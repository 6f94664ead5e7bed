import file_details
import server/scenarios { CommandResult, read_file, read_file_bytes, run_command, write_file }
import ./helpers { kulamato }
import ./main { Route, small_analysis, with_tool }

const would_overwrite = CommandResult {
  exit_code: 2,
  stderr: "tiers: the sheet would overwrite an analysis\n",
}

test "the analysis is never saved over, however it's given and by any of its names" with scenarios {
  route = each(Route.all)
  output = each("in", "./in", "/here/in", "link")
  with_tool(() => {
    file_details.make_symlink("in", "link")
    expect route.save_to(output)
      == CommandResult { exit_code: 2, stderr: "tiers: the sheet would overwrite the analysis\n" }
    expect read_file("in") == small_analysis
  })
}

test "a file that's nearly the analysis isn't saved over" with scenarios {
  route = each(Route.all)
  before =
    each(small_analysis.replace("H", "M"), small_analysis.trim_suffix("\n"), "{small_analysis}\n")
  with_tool(() => {
    write_file("out.svg", before)
    expect route.save_to("out.svg") == would_overwrite and read_file("out.svg") == before
  })
}

test "another analysis isn't saved over, as with -o *.tiers" with scenarios {
  with_tool(() => {
    write_file("a.tiers", "title First\nword kulamato\nsounds {kulamato}\ntones H:1\n")
    write_file("b.tiers", "word kula\nsounds k u . l a\ntones L:1\n")
    expect run_command("-o a.tiers b.tiers") == would_overwrite
    expect run_command("a.tiers --text") == CommandResult { stdout: "kulamato\tH:1\n" }
  })
}

test "a file that's just a part of what was piped in isn't saved over" with scenarios {
  rules = "# My rules\n\n  rule Doubling: spread H right by 1\n"
  (name, part) = each(("rules", rules), ("words", small_analysis))
  with_tool(() => {
    write_file(name, part)
    expect run_command("--text -o {name}", input: "{rules}{small_analysis}") == would_overwrite
    expect read_file(name) == part
  })
}

test "a file that can't be read isn't saved over, whatever its size" with scenarios {
  route = each(Route.all)
  before = each("old", "x".repeat(small_analysis.size))
  with_tool(() => {
    write_file("denied.svg", before)
    scenarios.main_host().edit_disk(disk => { disk.denied = ["denied.svg"] })
    expect route.save_to("denied.svg")
      == CommandResult { exit_code: 3, stderr: "tiers: \"denied.svg\": access is denied\n" }
  })
}

test "a file that doesn't begin like an analysis is saved over, even with one further on"
    with scenarios {
  route = each(Route.all)
  before = each("", "<svg xmlns=\"http://www.w3.org/2000/svg\"/>\n", "Notes\n{small_analysis}")
  with_tool(() => {
    write_file("out.svg", before)
    expect route.save_to("out.svg") == CommandResult {}
    expect read_file("out.svg") == run_command("in").stdout
  })
}

test "notes are saved over if only a later line begins with a keyword" with scenarios {
  with_tool(() => {
    write_file("notes", "# Old notes\nTitle page\nword list\n")
    expect run_command("in --text -o notes") == CommandResult {}
    expect read_file("notes") == "ba\tH:1 L\n"
  })
}

// The long ones don't fit in one read, and have characters that a read could cut in two.
table SkippedLine | text: Text {
  empty           | "\n"
  spaces          | " \t\u{a0}\r\n"
  comment         | "#word w\n"
  indented        | "\u{3000} # title\rrule\r\n"
  long_blank      | "\u{3000}".repeat(3000) + "\n"
  long_comment    | "# " + "é rule ".repeat(1000) + "\n"
}

table FirstWord | text: Str  | is_keyword: Bool {
  title         | "title"    | true
  rule          | "rule"     | true
  word          | "word"     | true
  default       | "default"  | true
  longer        | "defaults" | false
  shorter       | "wor"      | false
  capital       | "Title"    | false
  with_colon    | "rule:"    | false
  sounds        | "sounds"   | false
  sheet         | "<svg"     | false
}

table Space | text: Str {
  plain     | " "
  tab       | "\t"
  no_break  | "\u{a0}"
  line_feed | "\n"
  crlf      | "\r\n"
}

type Encoding = utf8 | utf8_with_mark | utf16_little | utf16_big

fn Encoding.encode(self, text: Str) -> List<u8> {
  marked = "\u{feff}{text}"
  match self {
    :utf8 => copy text.bytes
    :utf8_with_mark => copy marked.bytes
    :utf16_little => marked.to_utf16().flat_map(unit => concat([unit.le_bytes()]))
    :utf16_big => marked.to_utf16().flat_map(unit => concat([unit.be_bytes()]))
  }
}

// If anything follows the first word, it's a space and then any bytes at all.
data OldFile {
  encoding: Encoding,
  skipped: List<SkippedLine>,
  indent: Space?,
  first: FirstWord?,
  rest: (Space, List<u8>)?,
}

fn OldFile.bytes(self) -> List<u8> {
  start = @skipped.first_items(4).map(line => line.text).join("") + (@indent?.text else "")
  first = @first else return @encoding.encode(start)
  (space, rest) = @rest else return @encoding.encode("{start}{first.text}")
  @encoding.encode("{start}{first.text}{space.text}") + rest
}

test "a file is saved over just when it doesn't begin like an analysis" (
  file: OldFile,
  route: Route,
  is_by_link: Bool,
) with scenarios {
  with_tool(() => {
    write_file("old", file.bytes())
    file_details.make_symlink("old", "link")
    result = route.save_to(if is_by_link { "link" } else { "old" })
    if file.first is some(first) and first.is_keyword {
      expect result == would_overwrite and read_file_bytes("old") == file.bytes()
    } else {
      expect result == CommandResult {} and read_file("old") == run_command("in").stdout
    }
  })
}

test "a file's start, wherever it's cut, gets the whole file's answer or asks for more" {
  (first, is_keyword) = each(("default", true), ("word", true), ("words", false), ("wordé", false))
  text = "\u{feff}# é\n\u{3000}{first}\u{3000}w"
  bytes = each(copy text.bytes, text.to_utf16().flat_map(unit => concat([unit.le_bytes()])))
  expect is_first_word_keyword(bytes, is_whole: false) == is_keyword
  for size in 2..bytes.size {
    expect is_first_word_keyword(bytes[..size], is_whole: false) != not is_keyword
  }
}

test "a file's long first line needn't be read to its end" {
  expect is_first_word_keyword("<sv", is_whole: false) == false
  expect is_first_word_keyword("title A", is_whole: false) == true
}

test "every keyword that the reader takes marks a file as an analysis" {
  expect is_first_word_keyword(each(Keyword.all).name, is_whole: true) == true
}
