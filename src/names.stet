// The words that requests are made of. Each is checked once, where it's read.
import tzdata

// Names a callee, a rule or a calendar. It has no capitals, so each name has just one spelling.
pub type Name = Text where is_name(it)

// An IANA name, such as Europe/Berlin.
pub type ZoneName = Text where tzdata.load(it) is not none

fn is_name(text: Str) -> Bool {
  1 <= text.size <= 32 and text.bytes.all(c => c is 'a'..='z' | '0'..='9' | '-' | '_' | '.')
}
