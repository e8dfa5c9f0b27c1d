import test_tabs { css }
import ./driver { open_after, shown }
import ./hours { at }

with test_tabs

test "the monitor shows the shot's cast, and the cloud when it comes at 10:41" {
  tab = open_after([:set_up(:s1b), :wait(at(10, 36))])
  expect shown(tab, ".monitor span") == ["1B · Up the cliff path", "Camera to sea · sun"]
  expect tab.count(css(".monitor .lit-by-sun .actor")) == 2
  tab.click("Wait 5 min")
  expect tab.count(css(".monitor .lit-by-cloud")) == 1
}

test "after sunset it's too dark outside, but not in the kitchen" {
  tab = open_after([:wait(at(18, 30))])
  expect shown(tab, ".monitor span") == ["Standing by", "Camera to tower · too dark"]
  tab.click("Retreat indoors")
  expect tab.count(css(".monitor .lit-by-lamp")) == 1
}
