import test_tabs { css, open_tab }

with test_tabs

const gap_slider = "Longest gap within a pack, in seconds"

test "the page opens on the sample, and the slider changes its packs" {
  tab = open_tab("/")
  expect tab.texts(css("#headline"))
    == ["72 riders broke into as many as 6 packs. Lotte Verhaegen led at Finish, alone by 0:21."]
  tab.type(gap_slider, "21")
  expect tab.has_text(css("#headline"), "Lotte Verhaegen led at Finish, in a pack of 8.")
}
