// Reads the counts of days that are typed in a form. The forms keep them as text, since a field
// that's tied to a number holds refused text as a blank, and is emptied by the next click.
import locale
import unicode
import ./rules/plan { Days }

// `days` is none for a blank, which each field gives its own meaning.
pub data Count { days: Days? }

pub fn count_text(days: Days?) -> Text { days.map(count => "{count}") else "" }

// It's none if the text is neither blank nor a count.
pub fn read_count(typed: Str) -> Count? {
  var plain = ""
  for letter in unicode.trim(typed).chars {
    if unicode.digit_value(letter) is some(digit) {
      plain.add("{digit}")
    } else if not unicode.is_default_ignorable(letter) {
      // A typeset minus is read as a plain one, so that “−0” is 0, as “-0” is. Days.of refuses any
      // other count that has a minus.
      plain.push_char(if letter == '−' { '-' } else { letter })
    }
  }

  if plain.is_empty() { return Count { days: none } }
  days = try Days.of(try plain.replace(",", "").to_int())

  // A comma has to mark the thousands, and can't if it's the page's decimal mark.
  is_grouped =
    locale.decimal_mark() != "," and (plain.strip_prefix("+") else plain) == days.with_commas()
  if plain.has(',') and not is_grouped { return none }

  Count { days }
}

// A step's three counts, which may be out of order.
pub data Quote { quickest: Days?, takes: Days, slowest: Days? }

pub fn read_quote(quickest: Str, takes: Str, slowest: Str) -> Quote? {
  Quote {
    quickest: (try read_count(quickest)).days,
    takes: (try read_count(takes)).days else 0,
    slowest: (try read_count(slowest)).days,
  }
}
