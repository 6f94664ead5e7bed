// A slow, plain version of the rules, written from README.md. It shares no code with the program.
// Its words and rules are generated, and written out as a researcher would type them.

pub type Label = h | l | extra_low
pub type Small = Int where 0 <= it <= 2
pub type Direction = left | right

// One sound is wide, and has another's name inside its own.
pub type Sound = a | b | ngmb
pub type Sounds = List<Sound> where 1 <= it.size <= 3
pub type Syllables = List<Sounds> where 1 <= it.size <= 7

pub table Shape | offsets: List<Int> {
  floating      | []
  single        | [0]
  double        | [0, 1]
  skipping      | [0, 2]
  lopsided      | [0, 1, 3]
}

// A tone's links start `advance` syllables after those of the tone before it end.
pub data ToneSample { label: Label, advance: Small, shape: Shape }
pub data WordSample { syllables: Syllables, tones: List<ToneSample> }

// One name is wider than a syllable.
pub type Name = stem | phonological_word

// A domain starts `gap` syllables after the last one of its name, and has `extra` after its first.
pub type Extra = Int where 0 <= it <= 4
pub data DomainSample { name: Name, gap: Small, extra: Extra }

// A floating tone's home is up to `lag` syllables left of where its links would start.
pub data PhraseSample { word: WordSample, domains: List<DomainSample>, lag: Small }

pub type Condition = floating | linked | shared | initial | final
pub type Context = after | before | after_adjacent | before_adjacent

pub type Conditions = List<Condition> where it.size <= 2
pub type Labels = List<Label> where it.size <= 2
pub data Kind { conditions: List<Condition> = [], labels: List<Label> = [], domain: Name? = none }

pub type Target = toneless | toned | contour | initial | noninitial | final | nonfinal | penultimate

pub type Verb =
  | link(Direction)
  | spread(Direction, Small)  // 0 stands for no limit.
  | detach
  | detach_end(Direction, is_all_but: Bool)
  | delete

// `neighbor_of` is about the neighbor that was described last.
pub type Scope = within(Name) | tones_of(Name) | neighbor_of(Name) | syllables_of(Name)
pub type Scopes = List<Scope> where it.size <= 3

// Each of these narrows down a rule's tones or syllables.
pub type Qualifier =
  | label(Label)
  | condition(Condition)
  | end(Direction)
  | neighbor(Context, Conditions, Labels)
  | target(Target)
  | position(Small)
  | having(Sound)
  | lacking(Sound)
  | scope(Scope)

// A rule with many more would hardly ever apply.
pub type Qualifiers = List<Qualifier> where it.size <= 4
pub data RuleSample { verb: Verb, qualifiers: Qualifiers }

// Generated rules seldom have a scope, so this puts some in place of other qualifiers.
pub fn RuleSample.scoped(self, scopes: Scopes) -> RuleSample {
  kept = @qualifiers.last_items(4 - scopes.size)
  RuleSample { verb: @verb, qualifiers: kept + scopes.map(scope => Qualifier.scope(scope)) }
}

// A rule's qualifiers, sorted into the places that the grammar has for them.
data Clauses {
  end: Direction? = none,
  kind: Kind = Kind {},
  neighbors: List<(Context, Kind)> = [],
  targets: List<Target> = [],
  position: Small? = none,
  having: List<Sound> = [],
  lacking: List<Sound> = [],
  syllables_of: Name? = none,
  within: Name? = none,
}

fn RuleSample.clauses(self) -> Clauses {
  var clauses = Clauses {}
  for qualifier in @qualifiers {
    match qualifier {
      :label(label) => clauses.kind.labels.push(label)
      :condition(condition) => clauses.kind.conditions.push(condition)
      :end(end) => clauses.end = end
      :neighbor(context, conditions, labels) =>
        clauses.neighbors.push((context, Kind { conditions, labels }))
      :target(target) => clauses.targets.push(target)
      :position(position) => clauses.position = position
      :having(sound) => clauses.having.push(sound)
      :lacking(sound) => clauses.lacking.push(sound)
      :scope(:within(name)) => clauses.within = name
      :scope(:tones_of(name)) => clauses.kind.domain = name
      :scope(:neighbor_of(name)) => if not clauses.neighbors.is_empty() {
        clauses.neighbors[clauses.neighbors.size - 1].1.domain = name
      }
      :scope(:syllables_of(name)) => clauses.syllables_of = name
    }
  }

  clauses
}

pub data Tone { label: Label, links: List<Int>, home: Int }
pub data Run { first: Int, last: Int }
pub data Model { syllables: Syllables, tones: List<Tone>, domains: List<(Name, Run)> = [] }

pub fn Run.has(self, syllable: Int) -> Bool { @first <= syllable <= @last }

pub fn Model.of(sample: WordSample) -> Model {
  Model.of_phrase(PhraseSample { word: sample, domains: [], lag: 0 })
}

pub fn Model.of_phrase(phrase: PhraseSample) -> Model {
  sample = phrase.word
  end = sample.syllables.size - 1
  var tones = List<Tone>(), at = 0
  for tone in sample.tones.first_items(6) {
    at += tone.advance
    links = tone.shape.offsets.map(offset => at + offset).filter(to => to < sample.syllables.size)
    at = links.last() else at
    home = links.first() else (at - phrase.lag).clamp(tones.last()?.home else 0, end)
    tones.push(Tone { label: tone.label, links, home })
  }

  // They're listed from the right, since nothing says that they have to be in order.
  var domains = List<(Name, Run)>(), free = [0, 0]
  for domain in phrase.domains {
    first = free[Int(domain.name)] + domain.gap
    if first > end { continue }
    domains.insert(0, (domain.name, Run { first, last: min(first + domain.extra, end) }))
    free[Int(domain.name)] = first + domain.extra + 1
  }

  Model { syllables: sample.syllables, tones, domains }
}

pub fn Model.sounds(self) -> Text {
  @syllables.map(sounds => sounds.map(sound => sound.name).join(" ")).join(" . ")
}

pub fn Model.source(self, rules: [RuleSample], default_label: Label? = none) -> Text {
  tones = @tones.map(tone => {
    is_home_needed = tone.links.is_empty() and not @domains.is_empty()
    places: List<Text> = if is_home_needed {
      ["({tone.home + 1})"]
    } else {
      tone.links.map(at => "{at + 1}")
    }

    with_places(tone.label.name, places)
  })

  domains = @domains.map(((name, run)) => "{name.name}:{run.first + 1}-{run.last + 1}")
  domains_line = if domains.is_empty() { "" } else { "domains {domains.join(" ")}\n" }
  rule_lines = rules.map(rule => "rule R: {rule.wording()}\n").join("")
  default_line = if default_label is some(label) { "default {label.name}\n" } else { "" }
  "{default_line}word w\nsounds {@sounds()}\ntones {tones.join(" ")}\n{domains_line}{rule_lines}"
}

fn with_places(name: Str, places: [Text]) -> Text {
  if places.is_empty() { copy name } else { "{name}:{places.join(",")}" }
}

fn Kind.wording(self) -> Text {
  labels = if @labels.is_empty() { "tones" } else { @labels.map(label => label.name).join(",") }
  "{@conditions.map(condition => condition.name).join(" ")} {labels}{of_wording(@domain)}"
}

fn of_wording(domain: Name?) -> Text {
  if domain is some(name) { " of {name.name}" } else { "" }
}

fn Clauses.tone_wording(self) -> Text {
  var text = @kind.wording()
  if @end is some(end) { text = "{first_or_last(end)} {text}" }
  for (context, kind) in @neighbors { text += " {context.name.replace("_", " ")} {kind.wording()}" }
  text
}

fn Clauses.syllable_wording(self) -> Text {
  var text = @targets.map(target => target.name).join(" ")
  text += if @position is some(position) { " syllable {position + 1}" } else { " syllables" }
  text += of_wording(@syllables_of)
  for (word, sounds) in [("with", @having), ("without", @lacking)] {
    if not sounds.is_empty() {
      text += " {word} {sounds.map(sound => sound.name).join(", ")}"
    }
  }

  text
}

fn first_or_last(end: Direction) -> Text {
  if end == :left { "first" } else { "last" }
}

pub fn RuleSample.wording(self) -> Text {
  tones = @clauses().tone_wording()
  syllables = @clauses().syllable_wording()
  command = match @verb {
    :link(from) => "link {tones} to {syllables} from {from.name}"
    :spread(way, 0) => "spread {tones} {way.name} onto {syllables}"
    :spread(way, limit) => "spread {tones} {way.name} by {limit} onto {syllables}"
    :detach => "detach {tones} from {syllables}"
    :detach_end(end, is_all_but) => "detach {tones} from {if is_all_but { "all but" } else { "" }} its {first_or_last(end)} {syllables}"
    :delete => "delete {tones}"
  }

  if @clauses().within is some(name) { "{command} within {name.name}" } else { command }
}

// Returns the domains of this name, or else the whole word.
fn Model.runs(self, name: Name?) -> List<Run> {
  if name is none { return [Run { first: 0, last: @syllables.size - 1 }] }
  @domains.filter(((other, _)) => other == name).map(((_, run)) => run)
}

// Returns where a description's edges count for a syllable, or none if that's out of its bounds.
// `area` is what the rule takes for the whole word.
fn Model.frame(self, domain: Name?, syllable: Int, area: Run) -> Run? {
  if not area.has(syllable) { return none }
  if domain is none { area } else { @runs(domain).filter(run => run.has(syllable)).first() }
}

fn Model.is_of_kind(self, kind: Kind, at: Int, area: Run) -> Bool {
  tone = @tones.get(at) else return false
  frame = @frame(kind.domain, tone.home, area) else return false
  members = counted_from(:left, @tones.size).filter(other => frame.has(@tones[other].home))
  if kind.labels.size > 0 and kind.labels.all(label => label != tone.label) { return false }
  kind.conditions.all(condition => match condition {
    :floating => tone.links.size == 0
    :linked => tone.links.size > 0
    :shared => tone.links.size > 1
    :initial => at == members.first()
    :final => at == members.last()
  })
}

fn Model.fits(self, verb: Verb, clauses: Clauses, at: Int, area: Run) -> Bool {
  links = @tones[at].links
  may_be_linked = clauses.kind.conditions.has(:linked) or clauses.kind.conditions.has(:shared)
  if verb is :link(_) and not may_be_linked and links.size > 0 { return false }

  // This lays the rule out as the run of tones that it describes, and holds that against the tier.
  afters = clauses.neighbors.filter(((context, _)) => context is :after | :after_adjacent)
  befores = clauses.neighbors.filter(((context, _)) => context is :before | :before_adjacent)
  start = at - afters.size
  for offset, (context, kind) in afters.reversed() + befores {
    other = if offset < afters.size { start + offset } else { start + offset + 1 }
    if not @is_of_kind(kind, other, area) { return false }
    if context == :after_adjacent and not @are_near(other, other + 1) { return false }
    if context == :before_adjacent and not @are_near(other - 1, other) { return false }
  }

  @is_of_kind(clauses.kind, at, area)
}

fn Model.are_near(self, left: Int, right: Int) -> Bool {
  @tones[left].links.any(a => @tones[right].links.any(b => (a - b).abs() <= 1))
}

fn Model.accepts(self, clauses: Clauses, syllable: Int, area: Run) -> Bool {
  frame = @frame(clauses.syllables_of, syllable, area) else return false
  sounds = @syllables[syllable]
  if clauses.position is some(position) and frame.first + position != syllable { return false }
  if clauses.having.size > 0 and clauses.having.all(sound => not sounds.has(sound)) { return false }
  if clauses.lacking.any(sound => sounds.has(sound)) { return false }

  load = @tones.count(tone => tone.links.has(syllable))
  clauses.targets.all(target => match target {
    :toneless => load == 0
    :toned => load > 0
    :contour => load > 1
    :initial => syllable == frame.first
    :noninitial => syllable != frame.first
    :final => syllable == frame.last
    :nonfinal => syllable != frame.last
    :penultimate => syllable + 1 == frame.last
  })
}

// Adds the link, and keeps it if the links, read tone by tone, still never step backward.
fn Model.try_link(edit self, at: Int, syllable: Int) -> Bool {
  var tones = @tones
  tones[at].links.push_unique(syllable)
  tones[at].links.sort()
  if not tones.flat_map(tone => tone.links).is_sorted() { return false }
  @tones = tones
  true
}

fn counted_from(side: Direction, count: Int) -> List<Int> {
  List.filled_by(count, at => if side == :left { at } else { count - 1 - at })
}

// Applies a rule, and returns its panel in the notation of notation.tests.
pub fn Model.apply(edit self, rule: RuleSample) -> Text {
  before = copy self
  var picked = List<Int>()
  for area in before.runs(rule.clauses().within) { picked += @apply_in(area, rule, before) }

  deleted = if rule.verb is :delete { picked.sorted() } else { [] }
  panel = @written(before, deleted)
  for at in deleted.reversed() { _ = @tones.remove(at) }
  panel
}

// Changes the links of the tones that the rule picks in this area, and returns those tones.
fn Model.apply_in(edit self, area: Run, rule: RuleSample, before: Model) -> List<Int> {
  clauses = rule.clauses()
  var picked =
    counted_from(:left, @tones.size).filter(at => before.fits(rule.verb, clauses, at, area))
  if clauses.end == :left { picked = copy picked.first_items(1) }
  if clauses.end == :right { picked = copy picked.last_items(1) }
  if rule.verb is :link(:right) { picked.reverse() }
  for at in picked {
    links = before.tones[at].links
    accepted = links.filter(syllable => before.accepts(clauses, syllable, area))
    match rule.verb {
      :link(from) => for syllable in counted_from(from, @syllables.size) {
        if @accepts(clauses, syllable, area) and @try_link(at, syllable) { break }
      }
      :spread(way, limit) => for step in 1..=if limit == 0 { 99 } else { limit } {
        if links.is_empty() { break }
        syllable = if way == :left { links[0] - step } else { links[links.size - 1] + step }
        if not before.accepts(clauses, syllable, area) or not @try_link(at, syllable) { break }
      }
      :detach => @tones[at].links.retain(syllable => not accepted.has(syllable))
      :detach_end(end, is_all_but) => {
        edge = if end == :left { accepted.first() } else { accepted.last() }
        @tones[at].links.retain(
          syllable => not accepted.has(syllable) or (syllable == edge) == is_all_but
        )
      }
      :delete => @tones[at].links.clear()
    }
  }

  picked
}

// Gives the toneless syllables their default, and returns its panel. Each new tone is tried at
// every place on the tier, and moves on from the first that fits for as long as it has to.
pub fn Model.fill(edit self, label: Label) -> Text {
  var before = copy self
  for syllable in 0..@syllables.size {
    if @tones.any(tone => tone.links.has(syllable)) { continue }
    new = Tone { label, links: [syllable], home: syllable }
    places = counted_from(:left, @tones.size + 1).filter(at => {
      (@tones[..at] + [new] + @tones[at..]).flat_map(tone => tone.links).is_sorted()
    })

    var place = places.first() else continue
    while places.has(place + 1) and (@domains.is_empty() or @tones[place].home <= syllable) {
      place += 1
    }

    @tones.insert(place, new)
    before.tones.insert(place, Tone { ..new, links: [] })
  }

  @written(before, [])
}

// Returns the warning for a word that the default has been through, if any syllable has no tone.
pub fn Model.toneless_warning(self) -> Text? {
  var runs = List<Run>()
  for syllable in 0..@syllables.size {
    if @tones.any(tone => tone.links.has(syllable)) { continue }
    if runs.last()?.last == syllable - 1 {
      runs[runs.size - 1].last = syllable
    } else {
      runs.push(Run { first: syllable, last: syllable })
    }
  }

  if runs.is_empty() { return none }
  places = runs.map(run => {
    if run.first == run.last { "{run.first + 1}" } else { "{run.first + 1}-{run.last + 1}" }
  })

  "the default leaves syllables toneless in 'w': {places.join(",")}"
}

pub fn Model.still(self) -> Text { @written(self, []) }

fn Model.written(self, before: Model, deleted: [Int]) -> Text {
  var entries = List<Text>()
  for at, tone in @tones {
    var places = List<Text>()
    for syllable in 0..@syllables.size {
      match (before.tones[at].links.has(syllable), tone.links.has(syllable)) {
        (true, true) => places.push("{syllable + 1}")
        (false, true) => places.push("+{syllable + 1}")
        (true, false) => places.push("-{syllable + 1}")
        (false, false) => {}
      }
    }

    label = tone.label.name
    name = if deleted.has(at) {
      "[{label}]"
    } else if tone.links.is_empty() {
      "({label})"
    } else {
      copy label
    }

    entries.push(with_places(name, places))
  }

  entries.join(" ")
}

// Returns every panel of the word's analysis.
pub fn Model.panels(take self, rules: [RuleSample], default_label: Label? = none) -> List<Text> {
  var model = self
  var panels: List<Text> = [model.still()]
  for rule in rules { panels.push(model.apply(rule)) }
  if default_label is some(label) { panels.push(model.fill(label)) }
  panels + [model.still()]
}

// Returns the names that fail the test, each where it's first written.
fn absent(names: [Text], is_present: fn(Str) -> Bool) -> List<Text> {
  var found = List<Text>()
  for at, name in names {
    if not is_present(name) and not names[..at].has(name) { found.push(name) }
  }

  found
}

// Returns the warnings that a rule gets in a file with these words.
pub fn RuleSample.warnings(self, words: [Model]) -> List<Text> {
  clauses = @clauses()
  var lines = List<Text>()
  for kind in [clauses.kind] + clauses.neighbors.map(((_, kind)) => kind) {
    names = kind.labels.map(label => copy label.name)
    missing =
      absent(names, name => words.any(word => word.tones.any(tone => tone.label.name == name)))
    if missing.is_empty() { continue }
    lines.push(
      if missing.size == Set.of(names).size {
        "the rule 'R' needs the tone {names.join(" or ")}, which no word has"
      } else {
        "the rule 'R' names tones that no word has: {missing.join(", ")}"
      }
    )
  }

  // A deletion's wording has no syllables.
  has_syllables = @verb is not :delete
  for sounds in [clauses.having, clauses.lacking] {
    names = sounds.map(sound => copy sound.name)
    missing = absent(names, name => words.any(word => word.sounds().words().has(name)))
    if has_syllables and not missing.is_empty() {
      lines.push("the rule 'R' names sounds that no word has: {missing.join(", ")}")
    }
  }

  domains =
    @wording().words().filter(word => Name.from_name(word) is not none).map(word => copy word)
  for name in absent(domains, name => words.any(word => word.runs(Name.from_name(name)).size > 0)) {
    lines.push("the rule 'R' needs the domain {name}, which no word has")
  }

  lines
}
