// Dates in words. A letter goes by its recipient's language, so these don't ask the browser's.
import time { Date, YearMonth }
import ./people { Language }

const english_months = [
  "January", "February", "March", "April", "May", "June", "July", "August", "September", "October",
  "November", "December",
]

const hebrew_months = [
  "ינואר", "פברואר", "מרץ", "אפריל", "מאי", "יוני", "יולי", "אוגוסט", "ספטמבר", "אוקטובר", "נובמבר",
  "דצמבר",
]

pub fn month_name(month: time.Month, language: Language = :english) -> Str {
  match language {
    :english => english_months[month - 1]
    :hebrew => hebrew_months[month - 1]
  }
}

pub fn month_text(month: YearMonth, language: Language = :english) -> Text {
  "{month_name(month.month, language)} {month.year}"
}

pub fn day_text(day: Date, language: Language = :english) -> Text {
  month = month_text(day.year_month(), language)
  match language {
    :english => "{day.day} {month}"
    :hebrew => "{day.day} ב{month}"
  }
}
