// Guesses which text a spreadsheet would turn into a date.

const months: List<Text> = [
  "january", "february", "march", "april", "may", "june", "july", "august", "september", "october",
  "november", "december",
]

// Whether a spreadsheet could take the SKU for a date, as it would MAR12 or 1-Sept.
pub fn reads_as_date(sku: Str) -> Bool {
  letters = sku.bytes.filter(byte => byte.is_letter()).lower_ascii()
  letters.size >= 3
    and months.any(month => month.bytes.starts_with(letters))
    and sku.bytes.any(byte => byte.is_digit())
}
