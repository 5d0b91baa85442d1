// Matters, such as a contract or an employee, which records are about and events happen to.
import unicode

// Words in a standard form. No list declares these, so nothing could refuse a second spelling of
// one, and a record that used it would escape a hold.
pub type Phrase { pub readonly words: Text }

Phrase is Shown {
  fn text(self) -> Text { @words }
}

// Ignores case, spacing and invisible characters. Colons and semicolons are refused, since they
// mean that several names have been run together.
pub fn Phrase.read(text: Str) -> Phrase? {
  var visible = ""
  for c in text.chars {
    if not unicode.is_default_ignorable(c) { visible.push_char(c) }
  }

  words = unicode.words(unicode.name_key(visible)).join(" ")
  if words.is_empty() or words.chars.any(c => c is ':' | ';' or c.is_unsafe_to_print()) {
    return none
  }

  Phrase { words }
}

// A kind is one word, so that a trigger such as "contract ended" can begin with it.
pub type MatterKind = Phrase where not it.words.has(' ')

pub data Matter { kind: MatterKind, name: Phrase }

Matter is Shown {
  fn text(self) -> Text { "{@kind}:{@name}" }
}

// Reads a matter such as "contract:acme".
pub fn Matter.read(text: Str) -> Matter? {
  (kind, name) = text.cut(':')
  Matter { kind: try MatterKind.of(try Phrase.read(kind)), name: try Phrase.read(try name) }
}

// Something that can happen to a matter, such as contract:acme having ended.
pub data Milestone { matter: Matter, action: Phrase }

Milestone is Shown {
  fn text(self) -> Text { "{@matter} {@action}" }
}
