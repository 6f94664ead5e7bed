// Reads the researcher's file. Each line begins with a keyword, and indentation means nothing.
import unicode
import ./grammar
import ./mistake { Mistake }
import ./names { NameKind }
import ./rule { Rule }
import ./word { Syllable, Word }

pub data Analysis {
  title: Text? = none,
  words: List<Word> = [],
  rules: List<Rule> = [],
  default_label: Text? = none,
}

// Lines are counted from 1.
pub data BadLine { number: Int, message: Text }

// These are the words that can begin an entry, and so an analysis. `-o` won't save over a file that
// begins with one.
pub type Keyword = title | word | rule | default

// A word takes three lines and an optional fourth, which have to come in this order.
type Expecting =
  | any_entry
  | sounds(name: Text)
  | tones(name: Text, syllables: List<Syllable>)
  | domains_or_entry(tones_line: Int)

pub fn decode(bytes: [u8]) -> Text {
  if bytes.utf8() is some(text) { return copy text }
  index = bytes.split('\n').list().find_where(line => line.utf8() is none)
    else panic("valid lines make a valid text")
  fail BadLine { number: index + 1, message: "the input isn't UTF-8" }
}

pub fn parse(source: Str) -> Analysis {
  // A letter with an accent is the same sound or tone, however the keyboard encoded it.
  text = unicode.nfc(source.trim_prefix("\u{feff}"))
  var analysis = Analysis {}, expecting = Expecting.any_entry, number = 1
  for index, raw in text.lines() {
    line = unicode.trim(raw)
    if line.is_empty() or line.starts_with("#") { continue }
    number = index + 1
    expecting = analysis.read_line(line, number, expecting) catch Mistake(mistake) {
      fail BadLine { number, message: mistake.message }
    }
  }

  match expecting {
    :sounds(name) => fail BadLine { number, message: lacks(name, "sounds") }
    :tones(name, _) => fail BadLine { number, message: lacks(name, "tones") }
    :any_entry | :domains_or_entry(_) => {}
  }

  if analysis.words.is_empty() { fail BadLine { number, message: "there is no word to draw" } }
  analysis
}

fn Analysis.read_line(edit self, line: Str, number: Int, take expecting: Expecting) -> Expecting {
  (keyword, after) = unicode.split_prefix_where(line, c => not c.is_space())
  rest = unicode.trim(after)
  match take expecting {
    :sounds(name) => {
      if keyword != "sounds" { fail Mistake { message: lacks(name, "sounds") } }
      :tones(name, word.parse_syllables(rest))
    }
    :tones(name, syllables) => {
      if keyword != "tones" { fail Mistake { message: lacks(name, "tones") } }
      @words.push(word.parse_word(name, syllables, rest))
      :domains_or_entry(number)
    }
    :domains_or_entry(tones_line) if keyword == "domains" => {
      read_domains(edit @words[@words.size - 1], rest, tones_line)
      :any_entry
    }
    :any_entry | :domains_or_entry(_) => @read_entry(keyword, rest)
  }
}

// Only now is a missing home a mistake, but it's on the tones line that it has to be mended.
fn read_domains(edit word: Word, text: Str, tones_line: Int) {
  if word.domains.first_homeless_tone() is some(tone) {
    label = word.tone_labels[tone]
    fail BadLine {
      number: tones_line,
      message: "tone {tone + 1} ({label}) floats in a word with domains, so it needs a home, as in {label}:(1)",
    }
  }

  word.read_domains(text)
}

fn Analysis.read_entry(edit self, first: Str, rest: Str) -> Expecting {
  if first == "domains" {
    fail Mistake { message: "a word has one domains line, just after its tones" }
  }

  keyword = Keyword.from_name(first)
    else fail Mistake { message: "expected {any_keyword()}, but found '{first}'" }
  match keyword {
    :word if rest.is_empty() => fail Mistake { message: "this word needs a name" }
    :word => return :sounds(rest)
    :rule => @rules.push(grammar.parse_rule(rest))
    :default if @default_label is not none => fail Mistake { message: "there is a default already" }
    :default => @default_label = parse_default(rest)
    :title if @title is not none => fail Mistake { message: "there is a title already" }
    :title => @title = rest
  }

  :any_entry
}

// Lists the keywords, as in "a, b or c".
fn any_keyword() -> Text {
  names = Keyword.all.map(keyword => keyword.name)
  "{names[..names.size - 1].join(", ")} or {names[names.size - 1]}"
}

fn parse_default(text: Str) -> Text {
  if unicode.words(text) is [written] and NameKind.tone.read(written) is some(label) {
    return label
  }

  found: Text = if text.is_empty() { "the line ends" } else { "found '{text}'" }
  fail Mistake { message: "expected one label such as L after 'default', but {found}" }
}

fn lacks(name: Str, keyword: Str) -> Text { "the word '{name}' needs a {keyword} line next" }
