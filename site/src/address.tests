import test_tabs { open_blank_tab, open_tab }
import ./playing { news, tally }

with test_tabs

test "nonsense in the address or in storage leads to the first pack" {
  tab = open_blank_tab()
  for name in ["progress", "latest", "pack/1", "stars/1"] { tab.store(:local, name, "[nonsense") }
  tab.visit("/?pack={each("0", "501", "crown")}")
  expect tab.address() == "/?pack=1" and tally(tab) == "3 of 4 packed"
}

test "a plain address that names no pack opens the latest, with no news" {
  tab = open_tab("/?pack=7")
  tab.visit("/?pack=12.")
  expect tab.address() == "/?pack=7" and news(tab) == ""
}
