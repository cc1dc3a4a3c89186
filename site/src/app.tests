import test_tabs { css, open_tab }
import ./games { good_year }
import ./playing { open_after }
import ./reading { report_title }

with test_tabs

test "the page opens on the first incident" {
  tab = open_tab("/")
  expect report_title(tab)
    == ["Incident report · before term", "The newt is now the size of a sofa"]
  expect tab.texts(css(".deed"))
    == ["Mina Quibble (first-year) cast Enlarge on the newt in the classroom at midnight."]
  expect tab.is_visible("No rule was broken, as the school had none.")
}

test "random clicks and reloads never break the page" {
  set_time_limit(5m)
  open_after(good_year()[..each(0, 3, 11, 24, 35)]).run_random_steps(80)
}
