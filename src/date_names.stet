// Which names a spreadsheet would show as a date. README.md gives the rule.
import unicode

const months = """
  january february march april may june july august september october november december
  januari februari maart april mei juni juli augustus september oktober november december
  """

const month_names: Set<Text> =
  Set.of(months.words().list().flat_map(month => ["{month}", "{month[..3]}"]) + ["mrt", "sept"])

// Whether a name has a digit, and its only letters are one unbroken word that names a month.
pub fn looks_like_date(name: Str) -> Bool {
  if not name.bytes.any(byte => byte.is_digit()) { return false }
  chars = unicode.nfc(name).char_list()
  first = chars.find_where(unicode.is_letter) else return false
  last = chars.find_last_where(unicode.is_letter) else panic("it has a letter")
  month_names.has(chars[first..=last].map(char => "{char.lower_ascii()}").join(""))
}
