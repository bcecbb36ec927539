fn is_pointed_out(closed: Text, harvested: Text) -> Bool {
  lookalikes([closed], [closed, harvested]) == [Lookalike { closed, harvested }]
}

test "a slip in a bed's name is pointed out, whichever file has it" {
  (a, b) = each(
    ("Tom's Cove", "Toms Cove"),
    ("St. Mary's 2", "St Marys #2"),
    ("Baie Sainte-Hélène", "baie sainte helene"),
    ("North Cove", "NorthCove"),
    ("North Cove", "Nort Cove"),
    ("North Cove", "North Coves"),
    ("North Cove", "North Cvoe"),
    ("North Cove", "Morth Cove"),
    ("North Cove", "N\u{43e}rth Cove"),  // a Cyrillic o
    ("Area 12", "Aera 12"),
    ("East Bar", "East Br"),
    ("North Cove", "N0rth Cove"),
    ("Area12", "Aera12"),
    ("St.Marys", "St. Mary"),
  )

  expect is_pointed_out(a, b) and is_pointed_out(b, a)
}

test "beds that are plainly different aren't" {
  (a, b) = each(
    ("East Bar", "West Bar"),
    ("Area 12", "Area 13"),
    ("Area 120", "Area 102"),
    ("Lease A", "Lease B"),
    ("Cove", "Cove 2"),
    ("Cove", "Covers"),
    ("?", "Cove"),
  )

  expect lookalikes([a, b], [a, b]).is_empty()
}

expect lookalikes(["Cove", "Coves"], ["Cove", "Coves"]).size == 1
