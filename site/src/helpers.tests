// Ways to read and work the page, for the page tests.
import test_tabs { BrowserTab, css }

pub fn view_of(judge: Int, point: Int) -> Text { css("#view-{judge}-{point}") }

pub fn rows(tab: BrowserTab) -> List<Text> { tab.texts(css(".tally tbody tr")) }
