import server/account

// The name of a club, an athlete, a meet or an event, as it's printed on a heat sheet.
pub type Name = Text
  where 1 <= it.char_count() <= 100 and account.is_visible_name(it),
    "must be 1 to 100 visible characters, with no space at either end"
