import test_tabs { css, open_tab }
import ./games { good_year }
import ./playing { open_after, sleep_on_it }
import ./reading { report_title }

with test_tabs

test "the page opens on the first incident" {
  tab = open_tab("/")
  expect report_title(tab)
    == ["Incident report · before term", "The newt is now the size of a sofa"]
  expect tab.texts(css(".deed"))
    == ["Mina Quibble (first-year) cast Enlarge on the newt in the classroom at midnight."]
  expect tab.is_visible("No rule was broken, as the school had none.")
}

test "README.md's first evening goes as it says" {
  tab = open_tab("/")
  for tile in ["Any person", "Any place", "Any hour"] { tab.click(tile) }
  expect tab.texts(css(".draft")) == ["Nobody may enlarge the newt anywhere at any hour."]
  sleep_on_it(tab, "Pin up Rule 1")
  expect tab.texts(css(".report h2, .summary, .deed, .consequence, .excuse")) == [
    "The newt is now the size of a grand piano",
    "The music teacher has asked for it to be tuned.",
    "Barnaby Pettifog (prefect) cast Enlarge on the pumpkin in the greenhouse at midnight.",
    "It was said to be for a project.",
    "“Rule 1 says ‘the newt.’ This was the pumpkin.”",
    "Mina Quibble (first-year) cast Summon on the pumpkin in the classroom at dawn.",
    "It was left unattended next to the newt, briefly.",
  ]
}

test "random clicks and reloads never break the page" {
  set_time_limit(5m)
  open_after(good_year()[..each(0, 3, 11, 24, 35)]).run_random_steps(80)
}
