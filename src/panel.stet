// What one picture shows: the tiers as a rule found them, marked with what the rule changed.
import ./tiers { Link, Tiers, cross }

pub type LineMark = kept | added | removed
pub type ToneMark = linked | floating | deleted

// A tone is one of the word's own, by its number there, or one that the default supplied.
pub type Origin = given(Size) | supplied(syllable: Size, label: Text)

// `number` orders the panel's tones and ties each to its lines. It's the tone's number in the word
// too, until the default puts new tones among them.
pub data ShownTone { number: Size, mark: ToneMark, origin: Origin }

pub fn ShownTone.label(self, given_labels: [Text]) -> Str {
  match @origin {
    :given(tone) => given_labels[tone]
    :supplied(_, label) => label
  }
}

pub type Panel { pub readonly tones: List<ShownTone>, pub readonly lines: Map<Link, LineMark> }
  // No two lines cross, even if one of them is crossed out.
  claim every a, _ in @lines {
    every b, _ in @lines { not cross(a, b) }
  }
  // Tones keep their order.
  claim every j in 0..@tones.size {
    every i in 0..j { @tones[i].number < @tones[j].number }
  }
  // A tone that's left unattached is circled or struck through, and no other tone is.
  claim every tone in @tones {
    (tone.mark == :linked)
      == any link, mark in @lines { link.tone == tone.number and mark != :removed }
  }

// No rule makes a tone, and none both adds and removes links. If one did, a new line could cross a
// crossed-out one.
pub spec fn is_one_step(before: Tiers, after: Tiers) -> Bool {
  (every tone in after.tones { before.tones.has(tone) })
    and ((every link in before.links { after.links.has(link) })
      or (every link in after.links { before.links.has(link) }))
}

spec fn line_mark(was_there: Bool, is_there: Bool) -> LineMark? {
  match (was_there, is_there) {
    (true, true) => :kept
    (false, true) => :added
    (true, false) => :removed
    (false, false) => none
  }
}

// A reader sees two states in a panel: the one before its marked changes, and the one after them.
pub spec fn Panel.had_link(self, link: Link) -> Bool { @lines.get(link) is some(:kept | :removed) }

pub spec fn Panel.has_link(self, link: Link) -> Bool { @lines.get(link) is some(:kept | :added) }

pub spec fn Panel.had_tone(self, number: Size) -> Bool {
  any tone in @tones { tone.number == number }
}

pub spec fn Panel.has_tone(self, number: Size) -> Bool {
  any tone in @tones { tone.number == number and tone.mark != :deleted }
}

pub spec fn Panel.starts_from(self, tiers: Tiers) -> Bool {
  (every link: Link { @had_link(link) == tiers.links.has(link) })
    and (every number: Size { @had_tone(number) == tiers.tones.has(number) })
}

pub spec fn Panel.ends_at(self, tiers: Tiers) -> Bool {
  (every link: Link { @has_link(link) == tiers.links.has(link) })
    and (every number: Size { @has_tone(number) == tiers.tones.has(number) })
}

pub fn Panel.between(before: Tiers, after: Tiers) -> Panel {
  proved require is_one_step(before, after)
  claim result.starts_from(before) and result.ends_at(after)

  // A line is drawn for each link that there was or is, and its mark says which.
  claim every link: Link {
    result.lines.get(link) == line_mark(before.links.has(link), after.links.has(link))
  }

  // The tones are those that the rule found, and each one's mark says how the rule left it.
  claim result.tones.size == before.tones.size
  claim every at, tone in result.tones {
    tone.number == before.tones[at]
      and tone.origin == :given(tone.number)
      and (tone.mark == :deleted) == not after.tones.has(tone.number)
      and (tone.mark == :linked) == any link in after.links { link.tone == tone.number }
  }

  var lines = Map<Link, LineMark>()
  links = before.links.union(after.links)
  for link in links {
    invariant every done: Link {
      lines.get(done)
        == if _rest.has(done) {
          none
        } else {
          line_mark(before.links.has(done), after.links.has(done))
        }
    }

    lines[link] = if not before.links.has(link) {
      :added
    } else if after.links.has(link) {
      :kept
    } else {
      :removed
    }
  }

  tones = before.tones.map(number => {
    ShownTone { number, mark: tone_mark(after, number), origin: :given(number) }
  })

  Panel { tones, lines }
}

// Says where each tone came from, in a panel whose tones aren't numbered as the word's are.
pub fn Panel.with_origins(take self, origins: [Origin]) -> Panel {
  require origins.size == @tones.size

  tones = List.filled_by(origins.size, at => ShownTone { ..@tones[at], origin: origins[at] })
  Panel { tones, lines: @lines }
}

pub spec fn Panel.is_still(self) -> Bool {
  (every _, mark in @lines { mark == :kept }) and every tone in @tones { tone.mark != :deleted }
}

// Shows the tiers with no change marked.
pub fn Panel.still(tiers: Tiers) -> Panel {
  claim result.starts_from(tiers) and result.ends_at(tiers) and result.is_still()

  Panel.between(tiers, tiers)
}

// Shows what a panel that removed no link was left with, and marks none of its lines as new.
pub fn Panel.settled(self) -> Panel {
  proved require every _, mark in @lines { mark != :removed }
  claim result.tones == @tones
  claim every link: Link {
    result.lines.get(link) == if @lines.has(link) { :kept } else { none }
  }

  var lines = Map<Link, LineMark>()
  for link, _ in @lines { lines[link] = :kept }
  Panel { tones: @tones, lines }
}

// Whether a tone has lines to more than one syllable, and these are the first and the last.
pub spec fn Panel.shares(self, tone: Size, first: Size, last: Size) -> Bool {
  first < last
    and @lines.has(Link { tone, syllable: first })
    and @lines.has(Link { tone, syllable: last })
    and every link, _ in @lines {
      if link.tone == tone { first <= link.syllable <= last }
    }
}

// Returns the first and last syllables that a tone's lines reach, crossed out or not.
pub fn Panel.span(self, tone: Size) -> (Size, Size)? {
  claim (result is none) == every link, _ in @lines { link.tone != tone }
  claim if result is some((first, last)) {
    @lines.has(Link { tone, syllable: first })
      and @lines.has(Link { tone, syllable: last })
      and every link, _ in @lines {
        if link.tone == tone { first <= link.syllable <= last }
      }
  }

  syllables = @lines.filter_map((link, _) => if link.tone == tone { link.syllable } else { none })
  (try syllables.min(), try syllables.max())
}

// Returns the syllables that the panel leaves with no tone, from left to right.
pub fn Panel.toneless(self, syllable_count: Size) -> List<Size> {
  claim every syllable: Size {
    result.has(syllable)
      == (syllable < syllable_count
        and every link, mark in @lines { link.syllable != syllable or mark == :removed })
  }

  toned =
    Set.of(@lines.filter_map((link, mark) => if mark == :removed { none } else { link.syllable }))
  List.filled_by(syllable_count, at => Size(at)).filter(syllable => not toned.has(syllable))
}

fn tone_mark(after: Tiers, tone: Size) -> ToneMark {
  if after.links.any(link => link.tone == tone) { return :linked }
  if after.tones.has(tone) { :floating } else { :deleted }
}
