import test_tabs { css }
import ./games { careful_term }
import ./playing { open_after }
import ./rules { Rule }
import ./term { Decision }

with test_tabs

test "the picture has the newt where the plan left it, at the report's size" {
  tab = open_after(careful_term()[..2])
  expect tab.attribute(css(".picture > svg"), "aria-label")
    == "The school at dusk. The newt is in the kitchen, and is the size of a rhinoceros."
}

test "a canceled lesson has a sign in its own room" {
  tab = open_after([Decision { rule: Rule { spell: :only(:enlarge) } }])
  expect tab.count(css(".canceled")) == 2
  expect tab.texts(css(".signs-kitchen .canceled")) == ["No Cookery"]
  expect tab.texts(css(".signs-greenhouse .canceled")) == ["No Gardening"]
}
