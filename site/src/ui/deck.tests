import test_tabs { css, open_tab }

test "each card lists its animal's habits, with the most urgent first" with test_tabs {
  tab = open_tab("/")
  expect tab.texts(css(".animal-card.species-goose h3")) == ["Goose £6 a day · sees 5 squares"]
  expect tab.texts(css(".animal-card.species-goose li"))
    == ["Flees dogs", "Chases bossy goats and posties", "Eats lettuces", "Hogs the pond"]
  expect tab.texts(css(".animal-card.species-goat li"))
    == ["Flees bossy goats", "Eats brambles, then lettuces", "Hogs the trampoline"]
  expect tab.texts(css(".animal-card.species-dog li"))
    == ["Chases geese and posties, right out of the garden", "Hogs the kennel"]
}
