import test_tabs { wait }
import ./driver { open_after, shown }

with test_tabs

test "the film plays its complete scenes, marks the missing ones, and can be paused" {
  tab = open_after([:set_up(:s7c), :roll, :roll, :set_up(:s7a), :roll, :roll, :wrap])
  tab.click("Watch your cut")
  expect shown(tab, ".title-card") == ["Scene 1 is missing"]
  wait(16s)
  expect shown(tab, ".subtitle") == ["(Upstairs, an old man sleeps through the night.)"]

  tab.click("Pause")
  wait(10s)
  tab.click("Watch your cut")
  wait(3s)
  expect shown(tab, ".subtitle") == ["(The light comes round again.)"]
  wait(10s)
  expect shown(tab, ".title-card") == ["The Last Keeper"] and tab.is_visible("Watch your cut")
}
