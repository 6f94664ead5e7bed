// Reads a rule, such as "Doubling: spread H right by 1". README.md has the whole grammar.
import unicode
import ./mistake { Mistake }
import ./moves { Branches }
import ./names { NameKind }
import ./patterns {
  Neighbor, SyllablePattern, SyllableState, SyllableTest, ToneKind, TonePattern, ToneState,
}
import ./rule { Action, Rule }
import ./tiers { Side }

const unnamed = "a rule begins with its name and a colon, as in 'Spreading: spread H right'"

pub fn parse_rule(text: Str) -> Rule {
  (before, some(after)) = text.cut(':') else fail Mistake { message: unnamed }
  name = unicode.trim(before)
  if name.is_empty() { fail Mistake { message: unnamed } }

  wording = unicode.trim(after)

  // A list such as "b, d, g" counts as one word.
  joined = wording.split(',').map(unicode.trim).join(",")
  var reader = Reader { words: unicode.words(joined) }
  (action, tones, syllables) = reader.command()
  within = reader.domain_after("within")
  if reader.peek() is not none { fail reader.expected("the end of the rule") }
  Rule { name, wording, action, tones, syllables, within }
}

type Reader { words: List<Str>, at: Size = 0 }

fn Reader.command(edit self) -> (Action, TonePattern, SyllablePattern) {
  if @skip("link") { return @link() }
  if @skip("spread") { return @spread() }
  if @skip("detach") { return @detach() }
  if @skip("delete") { return (:delete, @tones(), SyllablePattern {}) }
  fail @expected("link, spread, detach or delete")
}

fn Reader.link(edit self) -> (Action, TonePattern, SyllablePattern) {
  var tones = @tones()
  if not tones.kind.states.any(state => state is :linked | :shared) {
    tones.kind.states.push(:floating)
  }

  if not @skip("to") { fail @expected("to") }
  syllables = @syllables()
  from: Side = if @skip("from") { @side() } else { :left }
  (:link(from), tones, syllables)
}

fn Reader.spread(edit self) -> (Action, TonePattern, SyllablePattern) {
  tones = @tones()
  side = @side()
  limit: Size? = if @skip("by") { @count() } else { none }
  syllables = if @skip("onto") { @syllables() } else { SyllablePattern {} }
  (:spread(side, limit), tones, syllables)
}

fn Reader.detach(edit self) -> (Action, TonePattern, SyllablePattern) {
  tones = @tones()
  if not @skip("from") { return (:detach(:all), tones, SyllablePattern {}) }
  branches = @branches()
  (:detach(branches), tones, @syllables())
}

fn Reader.branches(edit self) -> Branches {
  // A plain "all" adds nothing, as in "from all contour syllables".
  is_inverted = @skip("all") and @skip("but")
  if not @skip("its") {
    if is_inverted { fail @expected("its") }
    return :all
  }

  side = @first_or_last() else fail @expected("first or last")
  if is_inverted { :all_but(side) } else { :only(side) }
}

fn Reader.tones(edit self) -> TonePattern {
  only = @first_or_last()
  kind = @tone_kind()
  var neighbors = List<Neighbor>()
  loop {
    side: Side = if @skip("after") { :left } else if @skip("before") { :right } else { break }
    is_adjacent = @skip("adjacent")
    neighbors.push(Neighbor { side, is_adjacent, kind: @tone_kind() })
  }

  TonePattern { kind, neighbors, only }
}

fn Reader.tone_kind(edit self) -> ToneKind {
  var states = List<ToneState>()
  while @peek() is some(word) and ToneState.from_name(word) is some(state) {
    states.push(state)
    @at += 1
  }

  is_any = @skip("tone") or @skip("tones")
  labels = if is_any { List<Text>() } else { @labels() }
  ToneKind { states, labels, domain: @domain_after("of") }
}

fn Reader.syllables(edit self) -> SyllablePattern {
  var tests = List<SyllableTest>()
  _ = @skip("any")
  while @peek() is some(word) and SyllableState.from_name(word) is some(state) {
    tests.push(:state(state))
    @at += 1
  }

  if not (@skip("syllable") or @skip("syllables")) {
    kinds = SyllableState.all.map(state => state.name).join(", ")
    fail @expected("the word syllables, or a kind of them ({kinds})")
  }

  if @peek() is some(word) and word.bytes.all(byte => byte.is_digit()) {
    tests.push(:at(@count() - 1))
  }

  domain = @domain_after("of")
  if @skip("with") { tests.push(:has_any(@sounds())) }
  if @skip("without") { tests.push(:has_none(@sounds())) }
  SyllablePattern { tests, domain }
}

fn Reader.side(edit self) -> Side {
  if @skip("left") {
    :left
  } else if @skip("right") {
    :right
  } else {
    fail @expected("left or right")
  }
}

fn Reader.first_or_last(edit self) -> Side? {
  if @skip("first") { :left } else if @skip("last") { :right } else { none }
}

fn Reader.count(edit self) -> Size {
  if @peek() is some(word)
      and word.parse_digits(10) is some(number)
      and Size.of(number) is some(count)
      and count >= 1 {
    @at += 1
    return count
  }

  fail @expected("a number from 1 up")
}

// Reads a domain's name, if this keyword comes next.
fn Reader.domain_after(edit self, keyword: Str) -> Text? {
  if not @skip(keyword) { return none }
  if @peek() is some(word) and NameKind.domain.read(word) is some(name) {
    @at += 1
    return name
  }

  fail @expected("a domain such as stem")
}

fn Reader.labels(edit self) -> List<Text> { @list(:tone, "a tone such as H, or the word tones") }

fn Reader.sounds(edit self) -> List<Text> { @list(:sound, "sounds such as b,d,g") }

fn Reader.list(edit self, kind: NameKind, what: Str) -> List<Text> {
  word = @peek() else fail @expected(what)
  names = kind.read_list(word.split(',').list()) else fail @expected(what)
  @at += 1
  names
}

fn Reader.peek(self) -> Str? { @words.get(@at) }

// Moves past the next word if it's this one.
fn Reader.skip(edit self, word: Str) -> Bool {
  if @peek() != word { return false }
  @at += 1
  true
}

fn Reader.expected(self, what: Str) -> Mistake {
  found = if @peek() is some(word) { "found '{word}'" } else { "the rule ends" }
  place = if @at == 0 { "" } else { " after '{@words[@at - 1]}'" }
  Mistake { message: "expected {what}{place}, but {found}" }
}
