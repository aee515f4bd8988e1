test "a short name is the first word and the first letter of the last, as it's written" {
  (name, expected) = each(
    ("Ada Lee", "Ada L"),
    ("Elena de la Cruz", "Elena C"),
    ("Mary-Jo Öz-Smith", "Mary-Jo Ö"),
    ("Femi", "Femi"),
    ("chloe nguyen", "chloe n"),
    ("Mary-Jo O\u{308}\u{304}z", "Mary-Jo O\u{308}\u{304}"),
    ("مريم حداد", "مريم ح"),
    ("小龙 李王", "小龙 李"),
    ("Ali 'Umar", "Ali U"),
    ("Sam (Jones)", "Sam J"),
    ("Sam 23", "Sam 2"),
  )
  expect shorten(name) == expected
}

test "invisible characters are neither letters nor words" {
  (name, expected) = each(
    ("Dev \u{200b}Patel", "Dev P"),
    ("\u{200b} Dev Patel \u{2060}", "Dev P"),
    ("Dev \u{3164}Patel", "Dev P"),  // Unicode counts this filler as a letter.
    ("Dev P\u{200d}atel", "Dev P"),
    ("Jo O\u{200b}\u{308}z", "Jo O\u{308}"),
    ("Femi \u{200b}", "Femi \u{200b}"),
    ("Mat\u{ad}eo Ruiz", "Mat\u{ad}eo R"),
  )
  expect shorten(name) == expected
}
