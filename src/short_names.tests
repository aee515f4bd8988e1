test "a short name is the first word and the first letter of the last, as it's written" {
  (name, expected) = each(
    ("Ada Lee", "Ada L"),
    ("Elena de la Cruz", "Elena C"),
    ("Mary-Jo Öz-Smith", "Mary-Jo Ö"),
    ("Femi", "Femi"),
    ("chloe nguyen", "chloe n"),
    ("Mary-Jo O\u{308}\u{304}z", "Mary-Jo O\u{308}\u{304}"),
    ("مريم حداد", "مريم ح"),
    ("小龙 李王", "小龙 李"),
    ("Ali 'Umar", "Ali U"),
    ("Sam (Jones)", "Sam J"),
    ("Sam 23", "Sam 2"),
  )
  expect shorten(name) == expected
}

test "invisible characters are neither letters nor words" {
  (name, expected) = each(
    ("Dev \u{200b}Patel", "Dev P"),
    ("\u{200b} Dev Patel \u{2060}", "Dev P"),
    ("Dev \u{3164}Patel", "Dev P"),  // Unicode counts this filler as a letter.
    ("Dev P\u{200d}atel", "Dev P"),
    ("Jo O\u{200b}\u{308}z", "Jo O\u{308}"),
    ("Femi \u{200b}", "Femi \u{200b}"),
    ("Mat\u{ad}eo Ruiz", "Mat\u{ad}eo R"),
  )
  expect shorten(name) == expected
}

test "only a short name that could mean someone else gets a number" {
  expect distinct(["Ada Lee", "Ben Okafor", "ADA de la lune", "Ada", "Ada Łoś"], ["Year 6"])
    == ["Ada L #1", "Ben O", "ADA l #3", "Ada", "Ada Ł"]
  expect distinct(["Zoë Öz", "Zoe\u{308} O\u{308}m"], []) == ["Zoë Ö #1", "Zoe\u{308} O\u{308} #2"]
  expect distinct(["Ada L", "Ada Lee"], []) == ["Ada L #1", "Ada L #2"]
  expect distinct(["Ada Lee", "Red Barron"], ["red b"]) == ["Ada L", "Red B #2"]
  expect distinct(["Jo ßa", "Jo Ss"], []) == ["Jo ß #1", "Jo S"]
  expect distinct(["Ada Lee", "Ada Li", "Ada L #1"], ["Ada L #2"])
    == ["Ada L #1 #1", "Ada L #2 #2", "Ada #"]
}
