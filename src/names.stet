// Decides what a tone, a sound or a domain may be called, both in a word and in a rule.
import ./mistake { Mistake }

pub type NameKind = tone | sound | domain

// Returns the name, or none if it's misshapen, since only the caller knows what it expected there.
// Fails for a hash that can't be a name.
pub fn NameKind.read(self, text: Str) -> Text? {
  if not @is_well_formed(text) { return none }
  @refuse_hash(text)
  copy text
}

// Reads one or more names as `read` does. A misshapen one is reported ahead of any hash.
pub fn NameKind.read_list(self, texts: [Str]) -> List<Text>? {
  if texts.is_empty() or not texts.all(text => @is_well_formed(text)) { return none }
  for text in texts { @refuse_hash(text) }
  texts.map(text => copy text)
}

// A name can't have a character that would end it on a word's lines.
fn NameKind.is_well_formed(self, text: Str) -> Bool {
  not text.is_empty() and text.bytes.all(byte => match self {
    :tone | :domain => byte is not ',' | ':'
    :sound => byte != '.'
  })
}

// A hash on its own may be meant as a comment or as a boundary, so it's taken for neither. A domain
// may still be called that.
fn NameKind.refuse_hash(self, text: Str) {
  if text == "#" and self != :domain {
    fail Mistake { message: "'#' can't be a {@name}, and a comment needs its own line" }
  }
}
