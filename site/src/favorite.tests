// Days with a favorite, played on the page from the crew call.
import test_tabs { open_tab }
import ./driver { shown }

with test_tabs

// This is what the page saved after two suggested calls, before there were favorites.
const old_journal = `{"fortune":{"weather":"fair","seed":1},"has_lunch":true,"entries":[`
  + `{"call":{"set_up":"s4c"},"draft":{"order":["s4c","s1a","s1d","s2d","s1c","s1b","s2a","s4d",`
  + `"s2b","s3b","s3a","s5c","s4b","s4e","s5a","s3d","s4a","s7c","s7a","s6b","s2e","s2c","s6a",`
  + `"s6c","s6d","s6e","s5d","s5b","s3c","s7b"],"in_cloud":[],"lunch_before":"s7a"}},`
  + `{"call":"roll","draft":{"order":["s4c","s1a","s1d","s2d","s1c","s1b","s2a","s4d",`
  + `"s2b","s3b","s3a","s5c","s4b","s4e","s5a","s3d","s7c","s7a","s6b","s6a","s2c","s2e","s6d",`
  + `"s6e","s5d","s4a","s6c","s5b","s3c","s7b"],"in_cloud":[],"lunch_before":"s7a"}}]}`

test "a day that was saved before there were favorites opens as it was" {
  set_time_limit(120s)
  tab = open_tab("/")
  tab.store(:local, "journal", old_journal)
  tab.reload()
  expect shown(tab, ".clock, .headline")
    == ["10:08", "4C, take 1: no good, a gull stole the scene."]
  expect shown(tab, ".strip .slate").join(" ")
    == "4C 1D 1B 1C 2D 2A 2B 4D 3B 3A 5C 4E 4B 2E 5A 3D 7C 5D 6B 6A 6D 7A 7B 3C 5B"
}
