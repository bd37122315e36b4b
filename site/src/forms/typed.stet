// Reads numbers and addresses as people type them.
import email { Email }
import unicode
import ../rules/entry { Count, Volume }

// Commas are only taken between groups of three digits, so "1,5" isn't mistaken for 15.
pub fn count(typed: Str) -> Count? {
  text = unicode.trim(typed)
  groups = text.split(',').list()
  if groups.size > 1 {
    if not (1 <= groups[0].size <= 3 and groups[1..].all(group => group.size == 3)) { return none }
  }

  Count.of(try text.replace(",", "").parse_digits(10))
}

pub fn volume(typed: Str) -> Volume? { Volume.of(try count(typed)) }

expect ["0", " 12 ", "1,200", "100,000,000"].all(text => count(text) is not none)
expect count("1,200") == 1200
expect ["", "-1", "1.5", "1,5", ",100", "1 2", "1e3", "100000001"].all(text => count(text) is none)
expect count("9".repeat(40)) is none
expect volume("0") is none

pub fn address(typed: Str) -> Text? { "{try Email.read(unicode.trim(typed))}" }

expect address(" news@fernhill.example ") == "news@fernhill.example"
expect address("fernhill") is none
