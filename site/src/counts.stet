// Reads the counts of days that are typed in a form. The forms keep them as text, since a field
// that's tied to a number holds refused text as a blank, and is emptied by the next click.
import locale
import unicode
import ./rules/plan { Days, Disorder, Quote, disorder_of }

// `days` is none for a blank, which each field gives its own meaning.
pub data Count { days: Days? }

pub fn count_text(days: Days?) -> Text { days.map(count => "{count}") else "" }

// For a field in which a blank means 0.
pub fn blank_if_zero(days: Days) -> Text {
  if days > 0 { count_text(days) } else { "" }
}

// It's none if the text is neither blank nor a count.
pub fn read_count(typed: Str) -> Count? {
  var plain = ""
  for letter in unicode.trim(typed).chars {
    if unicode.digit_value(letter) is some(digit) {
      plain.add("{digit}")
    } else if not unicode.is_default_ignorable(letter) {
      // A typeset minus is read as a plain one, so that “−0” is 0, as “-0” is. Days.of refuses any
      // other count that has a minus.
      plain.push_char(if letter == '−' { '-' } else { letter })
    }
  }

  if plain.is_empty() { return Count { days: none } }
  days = try Days.of(try plain.replace(",", "").to_int())

  // A comma has to mark the thousands, and can't if it's the page's decimal mark.
  is_grouped =
    locale.decimal_mark() != "," and (plain.strip_prefix("+") else plain) == days.with_commas()
  if plain.has(',') and not is_grouped { return none }

  Count { days }
}

// A quote's three fields, as they're typed.
pub data TypedQuote { quickest: Text = "", takes: Text = "", slowest: Text = "" }

pub fn TypedQuote.of(quote: Quote) -> TypedQuote {
  TypedQuote {
    quickest: count_text(quote.quickest),
    takes: count_text(quote.takes),
    slowest: count_text(quote.slowest),
  }
}

// A reading is refused if any of its fields is.
pub type Reading = quote(Quote) | out_of_order(why: Disorder, takes: Days) | refused

pub fn TypedQuote.read(self) -> Reading {
  quickest = (read_count(@quickest) else return :refused).days
  takes = (read_count(@takes) else return :refused).days else 0
  slowest = (read_count(@slowest) else return :refused).days
  if disorder_of(quickest, takes, slowest) is some(why) { return :out_of_order(why, takes) }
  :quote(Quote { takes, quickest, slowest })
}
