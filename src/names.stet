// The words that requests are made of. Each is checked once, where it's read.
import tzdata

// Names a callee, a rule or a calendar. It has no capitals, so each name has just one spelling.
pub type Name = Text where is_name(it)

// A device, a caller or a divert, in whatever form the phones use: an extension, a number or a SIP
// URI. A whole list of devices has to fit in one value of a log line, which is cut at 1,000 bytes.
pub type Address = Text where 1 <= it.size <= 96 and it.bytes.all(c => c is '!'..='~')

// An IANA name, such as Europe/Berlin.
pub type ZoneName = Text where tzdata.load(it) is not none

const visible = ascii_set_where(c => c is '!'..='~')

// Makes a caller of any word, by escaping the bytes that aren't visible and then cutting it short.
pub fn tidy_caller(word: [u8]) -> Address {
  require not word.is_empty()

  // A valid address stays as it is.
  claim every address: Address {
    if word == address.bytes { result == address }
  }

  // allow(slow-guard): it looks at 96 bytes at most.
  escape(word).first_bytes(96)
}

// Spells a pattern as a caller is spelled. It's none if that's too long, since cutting a pattern
// would change whom it matches.
pub fn escape_pattern(word: [u8]) -> Address? {
  claim if result is some(address) { not word.is_empty() and address == tidy_caller(word) }

  Address.of(escape(word))
}

fn escape(word: [u8]) -> Text { word.percent_encode(keep: visible) }

fn is_name(text: Str) -> Bool {
  1 <= text.size <= 32 and text.bytes.all(c => c is 'a'..='z' | '0'..='9' | '-' | '_' | '.')
}
