import test_tabs { css, open_tab }

test "each card lists its animal's habits, with the most urgent first" with test_tabs {
  tab = open_tab("/")
  expect tab.texts(css(".animal-card.species-goose h3")) == ["Goose £6 a day · sees 5 squares"]
  expect tab.texts(css(".animal-card.species-goose li"))
    == ["Flees dogs", "Chases bossy goats and posties", "Eats lettuces", "Hogs the pond"]
  expect tab.texts(css(".animal-card.species-goat li"))
    == ["Flees bossy goats", "Eats brambles, then lettuces", "Hogs the trampoline"]
  expect tab.texts(css(".animal-card.species-dog li"))
    == ["Chases geese and posties, right out of the garden", "Hogs the kennel"]
}

// The proofs take the cards as given, so this and the test above spell out all that's on them.
test "the cards give each animal's rent and sight, and the other two's habits" with test_tabs {
  tab = open_tab("/")
  expect tab.texts(css(".animal-card h3")) == [
    "Goat £2 a day · sees 4 squares",
    "Bossy goat £4 a day · sees 5 squares",
    "Goose £6 a day · sees 5 squares",
    "Dog £9 a day · sees 6 squares",
    "Postie £3 a day · sees 3 squares",
  ]
  expect tab.texts(css(".animal-card.species-bossy_goat li"))
    == ["Flees geese", "Chases goats", "Eats roses", "Hogs the bench"]
  expect tab.texts(css(".animal-card.species-postie li"))
    == ["Flees geese and dogs", "Hogs the deckchair"]
}
