// An appeal with no parts, where the whole appeal is the only point.
import test_tabs { BrowserTab, css, open_tab }
import ./examples
import ./helpers { enter_views, link_to, view_of, winners }
import ./rules/appeal { Appeal }
import ./rules/outline { Issue }
import ./rules/views { Cell, Views }

with test_tabs

// Ferro says Yes, Gill says No, and Haddad is undecided.
fn open_one_point() -> BrowserTab {
  var views = Views()
  views[Cell { judge: 1, point: 1 }] = :yes
  views[Cell { judge: 2, point: 1 }] = :no
  outline = Issue { id: 1, title: "The fence moved" }
  bench = examples.contract().bench
  open_tab(link_to(Appeal { appellant: "Ames", respondent: "Boyd", outline, bench, views }))
}

test "an appeal of one point has one pillar, and no number there or in its suggestions" {
  tab = open_one_point()
  expect winners(tab) == ["No winner", "No winner"]
  expect tab.texts(css(".detail"))
    == ["1 to allow the appeal, 1 to dismiss, 1 open", "There is only one point"]
  expect tab.texts(css(".pillar")) == [""]
  for count in [".to-by_judge", ".to-by_issue"] {
    expect tab.texts(css("{count}.for-yes li")) == ["Gill moves to yes on “The fence moved”"]
    expect tab.texts(css("{count}.for-no li")) == ["Ferro moves to no on “The fence moved”"]
  }
}

test "typing on the last view leaves the focus there, and a question mark means undecided" {
  tab = open_one_point()
  enter_views(tab, view_of(3, 1), "y")
  expect winners(tab) == ["Ames wins", "Ames wins"] and tab.is_focused(view_of(3, 1))
  tab.press("?")
  expect tab.texts(view_of(3, 1)) == ["?"] and winners(tab) == ["No winner", "No winner"]
}
