import test_tabs { BoundingBox, BrowserTab, css, open_tab, role }
import ../helpers { enter_views, link_to, view_of, winners }
import ../rules/appeal { Appeal }
import ../rules/outline { Issue }
import ../rules/views { Cell, Views, record }

with test_tabs

fn headline(tab: BrowserTab) -> Text { tab.texts(css(".accord h2")).join("") }

fn drawn(tab: BrowserTab, selector: Str) -> List<Int> {
  ["yes", "no", "neither"].map(side => tab.count(css("{selector}.for-{side}")))
}

test "a split names both winners, and says how each was reached" {
  tab = open_tab("/")
  expect headline(tab) == "The counts split"
  expect winners(tab) == ["Harbor Ferries wins", "Okafor wins"]
  expect tab.texts(css(".detail"))
    == ["2 to allow the appeal, 3 to dismiss", "3 issues made out, 3 needed"]
  expect drawn(tab, "svg.judge") == [2, 3, 0] and drawn(tab, ".pillar") == [3, 0, 0]
  expect tab.is_visible(role(:img, "Castillo: for Harbor Ferries"))
}

test "the verdict and its pictures follow the views" {
  tab = open_tab("/")
  tab.click(view_of(1, 4))
  expect headline(tab) == "The counts agree"
  expect winners(tab) == ["Harbor Ferries wins", "Harbor Ferries wins"]
  expect drawn(tab, "svg.judge") == [1, 4, 0] and drawn(tab, ".pillar") == [2, 1, 0]
  expect tab.name_of(css(".pillar.for-no")) == "2 It breached that duty: No"

  tab.click(view_of(1, 4))
  expect headline(tab) == "One count is open"
  expect winners(tab) == ["Harbor Ferries wins", "No winner"]
  expect tab.texts(css(".detail"))
    == ["1 to allow the appeal, 3 to dismiss, 1 open", "2 issues made out, 3 needed, 1 open"]
  expect drawn(tab, "svg.judge") == [1, 3, 1] and drawn(tab, ".pillar") == [2, 0, 1]

  enter_views(tab, view_of(3, 4), "u")
  expect headline(tab) == "No result yet"
}

test "a pillar follows the count by issue where the judges' own conclusions differ" {
  tab = open_tab("/")
  tab.click(view_of(2, 9))
  expect tab.is_visible(role(:img, "3 The waiver on her ticket is void: Yes"))
}

test "the number of issues needed follows the appeal's rule" {
  tab = open_tab("/")
  tab.click("Edit the outline")
  tab.type(css("#rule"), "At least 2 of its 3 parts")
  expect tab.texts(css(".detail"))
    == ["3 to allow the appeal, 2 to dismiss", "3 issues made out, 2 needed"]
}

test "a tied pillar is called open, as it is in the table" {
  tab = open_tab("/")
  enter_views(tab, view_of(1, 4), "u")
  expect tab.attribute(css(".pillar.for-neither"), "data-tip") == "2 It breached that duty: Open"
  expect tab.name_of(css(".pillar.for-neither")) == "2 It breached that duty: Open"
}

// An appeal that needs all of this many points, on each of which every judge has this view.
fn with_parts(count: Int, side: Side?, appellant: Str = "Ames") -> BrowserTab {
  parts = List.filled_by(count, at => Issue { id: at + 2, title: "Part" })
  var views = Views()
  for part in parts {
    for judge in 1..=3 { record(edit views, Cell { judge, point: part.id }, side) }
  }

  outline = Issue { id: 1, title: "The appeal succeeds", parts }
  appeal = Appeal { ..Appeal.blank(), appellant, respondent: "Harbor Ferries", outline, views }
  open_tab(link_to(appeal))
}

test "26 pillars leave the winner's name clear" {
  tab = with_parts(26, :yes)
  winner = tab.bounding_boxes(css(".winner"))[1]
  expect not tab.bounding_boxes(css(".pillar")).any(pillar => pillar.overlaps(winner))
}

// Layout rounds to a fraction of a pixel.
fn holds(outer: BoundingBox, inner: BoundingBox) -> Bool {
  outer.x - 0.1 <= inner.x
    and inner.x + inner.width <= outer.x + outer.width + 0.1
    and outer.y - 0.1 <= inner.y
    and inner.y + inner.height <= outer.y + outer.height + 0.1
}

fn expect_courthouse_fits(tab: BrowserTab, count: Int) {
  (space, pillars) = (tab.bounding_boxes(css(".picture"))[1], tab.bounding_boxes(css(".pillar")))
  expect pillars.size == count and pillars.all(pillar => pillar.width >= 0.5)
  expect tab.bounding_boxes(css(".pediment, .pillars, .pillar")).all(box => holds(space, box))
  expect not tab.bounding_boxes(css(".words, .accord")).any(words => words.overlaps(space))
  for at in 1..count { expect not pillars[at - 1].overlaps(pillars[at]) }
  expect not tab.overflows_horizontally(css("html, .verdict, .words, .pillar"))
}

test "however many parts there are, the courthouse keeps to its own space, and names each part" {
  set_time_limit(480s)
  for count in [1, 3, 9, 10, 14, 20, 26, 50, 99] {
    for side in [some(Side.yes), none] {
      tab = with_parts(count, side, appellant: if count == 9 { "Ames".repeat(30) } else { "Ames" })
      for (width, is_printing) in [(1280, false), (1130, false), (390, false), (716, true)] {
        tab.resize(width, 900)
        tab.set_printing(is_printing)
        expect_courthouse_fits(tab, count)
      }

      expect side is none or count == 9 or winners(tab) == ["Ames wins", "Ames wins"]
      expect tab.count(css(".pillar[role=img][aria-label$='Part: {wording.finding_name(side)}']"))
        == count
      expect tab.name_of(css(".pillar:last-child")).starts_with("{count} Part")
      tab.close()
    }
  }
}

test "a few pillars are numbered" {
  expect open_tab("/").texts(css(".pillar")) == ["1", "2", "3"]
  expect with_parts(9, :yes).texts(css(".pillar")).join("") == "123456789"
}
