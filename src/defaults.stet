// Gives each toneless syllable a tone of its own, once the rules are done.
import ./domains { Domains }
import ./panel { LineMark, Origin, Panel }
import ./tiers { Link, Tiers }

// A syllable between two links of one tone stays toneless, since a link to it would cross one.
spec fn takes_default(tiers: Tiers, syllable: Int) -> Bool {
  0 <= syllable < tiers.syllable_count and every a in tiers.links {
    every b in tiers.links {
      not (a.tone == b.tone and a.syllable <= syllable <= b.syllable)
    }
  }
}

// Whether the default leaves this tone on the tier, or puts it there.
spec fn is_on_tier(origin: Origin, label: Str, tiers: Tiers) -> Bool {
  match origin {
    :given(tone) => tiers.tones.has(tone)
    :supplied(syllable, written) => written == label and takes_default(tiers, syllable)
  }
}

// Whether this syllable's new tone stands ahead of one of the word's. Where the links leave a
// choice, the tone floats, and only its home can put it second.
spec fn is_ahead(syllable: Int, tone: Size, tiers: Tiers, domains: Domains) -> Bool {
  if any link in tiers.links { link.tone >= tone and link.syllable < syllable } { return false }
  if any link in tiers.links { link.tone <= tone and link.syllable > syllable } { return true }
  not domains.all.is_empty() and domains.homes.get(tone) is some(some(home)) and home > syllable
}

spec fn comes_before(left: Origin, right: Origin, tiers: Tiers, domains: Domains) -> Bool {
  match (left, right) {
    (:given(a), :given(b)) => a < b
    (:supplied(a, _), :supplied(b, _)) => a < b
    (:supplied(syllable, _), :given(tone)) => is_ahead(syllable, tone, tiers, domains)
    (:given(tone), :supplied(syllable, _)) => not is_ahead(syllable, tone, tiers, domains)
  }
}

spec fn is_in_order(row: [Origin], tiers: Tiers, domains: Domains) -> Bool {
  every j in 0..row.size {
    every i in 0..j { comes_before(row[i], row[j], tiers, domains) }
  }
}

spec fn line_to(syllable: Size, origin: Origin, tiers: Tiers) -> LineMark? {
  match origin {
    :given(tone) => if tiers.links.has(Link { tone, syllable }) { :kept } else { none }
    :supplied(own, _) => if own == syllable { :added } else { none }
  }
}

// Whether a panel shows just what the default makes of these tiers.
pub spec fn shows_default(panel: Panel, label: Str, tiers: Tiers, domains: Domains) -> Bool {
  row = panel.tones.map(tone => tone.origin)
  (every origin: Origin { row.has(origin) == is_on_tier(origin, label, tiers) })
    and is_in_order(row, tiers, domains)
    and (every link, _ in panel.lines { panel.had_tone(link.tone) })
    and every tone in panel.tones {
      tone.mark != :deleted and every syllable: Size {
        panel.lines.get(Link { tone: tone.number, syllable })
          == line_to(syllable, tone.origin, tiers)
      }
    }
}

// Returns the panel that adds the new tones to the tiers that the rules left.
pub fn apply(label: Str, tiers: Tiers, domains: Domains) -> Panel {
  require tiers.tones.all(tone => tone < domains.homes.size)
  claim shows_default(result, label, tiers, domains)

  // No link is lost, and no syllable that had a tone gains another.
  claim every link in tiers.links {
    any tone in result.tones {
      tone.origin == :given(link.tone)
        and result.has_link(Link { tone: tone.number, syllable: link.syllable })
    }
  }

  claim every line, mark in result.lines {
    mark == :kept or every link in tiers.links { link.syllable != line.syllable }
  }

  row = tone_row(label, tiers, domains)
  kept = renumbered(tiers, row)
  filled = with_new_links(kept, row)
  panel = Panel.between(kept, filled).with_origins(row)
  prove every link in tiers.links { row.has(:given(link.tone)) }
  prove every link in tiers.links {
    every at, origin in row {
      if origin == :given(link.tone) {
        kept.links.has(Link { tone: at, syllable: link.syllable })
          and panel.tones[at].origin == origin
          and panel.tones[at].number == at
          and panel.has_link(Link { tone: at, syllable: link.syllable })
      }
    }
  }

  prove every origin in row { is_on_tier(origin, label, tiers) }
  prove every line, mark in panel.lines { mark == :kept or is_new(line, row) }
  panel
}

// Whether the word's own tones keep their order in the row.
spec fn keeps_order(row: [Origin]) -> Bool {
  every j in 0..row.size {
    every i in 0..j {
      if row[i] is :given(a) and row[j] is :given(b) { a < b }
    }
  }
}

// Whether this link, from a place in the row, is one that the rules left.
spec fn is_old(link: Link, row: [Origin], tiers: Tiers) -> Bool {
  row.get(link.tone) is some(:given(tone))
    and tiers.links.has(Link { tone, syllable: link.syllable })
}

spec fn is_new(link: Link, row: [Origin]) -> Bool {
  row.get(link.tone) is some(:supplied(syllable, _)) and syllable == link.syllable
}

// Crossing is judged by the tones' numbers, so each takes its place in the row as its number. The
// new ones aren't linked yet.
fn renumbered(tiers: Tiers, row: [Origin]) -> Tiers {
  proved require keeps_order(row)
  claim result.syllable_count == tiers.syllable_count
  claim result.tones.size == row.size and every at, tone in result.tones { tone == at }
  claim every link: Link { result.links.has(link) == is_old(link, row, tiers) }

  var kept = Tiers.unlinked(row.size, tiers.syllable_count)
  for link in tiers.links {
    invariant every done: Link {
      kept.links.has(done)
        == (is_old(done, row, tiers)
          and row[done.tone] is :given(number)
          and not _rest.has(Link { tone: number, syllable: done.syllable }))
    }

    tone = row.find(:given(link.tone)) else panic("the row has every tone that the rules left")
    is_attached = kept.attach(Link { tone, syllable: link.syllable })
    prove is_attached
  }

  kept
}

// Whether no new link would cross an old one, or another new one.
spec fn has_room(tiers: Tiers, row: [Origin]) -> Bool {
  every j, origin in row {
    if origin is :supplied(syllable, _) {
      not tiers.blocks(j, syllable) and every i in 0..j {
        if row[i] is :supplied(earlier, _) { earlier < syllable }
      }
    }
  }
}

fn with_new_links(kept: Tiers, row: [Origin]) -> Tiers {
  proved require has_room(kept, row)
  claim result.tones == kept.tones
  claim every link: Link {
    result.links.has(link) == (kept.links.has(link) or is_new(link, row))
  }

  var filled = kept
  for tone, origin in row {
    :supplied(syllable, _) = origin else continue
    is_attached = filled.attach(Link { tone, syllable })
    prove is_attached
  }

  filled
}

// Returns the word's tones and the new ones, from left to right.
fn tone_row(label: Str, tiers: Tiers, domains: Domains) -> List<Origin> {
  proved require tiers.tones.all(tone => tone < domains.homes.size)
  claim every origin: Origin { result.has(origin) == is_on_tier(origin, label, tiers) }
  claim is_in_order(result, tiers, domains)

  var row = tiers.tones.map(tone => Origin.given(tone))
  for syllable in 0..tiers.syllable_count {
    invariant every origin: Origin {
      row.has(origin)
        == (is_on_tier(origin, label, tiers)
          and not (origin is :supplied(own, _) and own >= syllable))
    }

    invariant is_in_order(row, tiers, domains)

    first = first_tone_after(syllable, tiers, domains) else continue
    at = row.find_where(origin => origin is :given(tone) and tone >= first) else row.size
    row.insert(at, :supplied(syllable, label))
  }

  row
}

// Returns the number from which the word's tones follow this syllable's new one, if it gets one.
fn first_tone_after(syllable: Size, tiers: Tiers, domains: Domains) -> Size? {
  proved require syllable < tiers.syllable_count
  proved require tiers.tones.all(tone => tone < domains.homes.size)
  claim (result is not none) == takes_default(tiers, syllable)
  claim if result is some(first) {
    every tone in tiers.tones { (tone >= first) == is_ahead(syllable, tone, tiers, domains) }
  }

  // The tones from `start` up to `end` float between the nearest links on each side.
  var start: Size = 0, end = domains.homes.size
  for link in tiers.links {
    invariant every done in tiers.links {
      _rest.has(done)
        or (done.syllable < syllable and done.tone < start)
        or (done.syllable > syllable and done.tone >= end)
    }

    invariant start == 0
      or any done in tiers.links { done.syllable < syllable and done.tone + 1 == start }
    invariant end == domains.homes.size
      or any done in tiers.links { done.syllable > syllable and done.tone == end }

    if link.syllable == syllable { return none }
    if link.syllable < syllable {
      start = max(start, link.tone + 1)
    } else {
      end = min(end, link.tone)
    }
  }

  if start > end { return none }
  if domains.all.is_empty() { return end }
  for tone in start..end {
    if domains.homes[tone] is some(home) and home > syllable { return tone }
  }

  end
}
