// A test's browser doesn't split the page into sheets of paper. So this reads the page breaks from
// the styles, and checks on the page that they reach the right elements.
import test_tabs { css }
import ../pages { open_filled_sample, select_tab }

const papers_styles: Str = embed "papers.css"
const slip_styles: Str = embed "slip.css"

// Each `break-…` declaration that applies on paper, with its selector.
fn page_breaks(styles: Str) -> List<(Text, Text)> {
  var found = List<(Text, Text)>(), within = List<Text>(), piece = ""
  for char in without_comments(styles).chars {
    if char is not ('{' | '}' | ';') {
      piece.push_char(char)
      continue
    }

    words = piece.trim()
    if char == '{' {
      within.push(words)
    } else if words.contains("break-") and within is ([selector] | ["@media print", selector]) {
      found.push((selector, words))
    }

    if char == '}' { _ = within.pop() }
    piece = ""
  }

  found
}

fn without_comments(styles: Str) -> Text {
  (before, some(rest)) = styles.cut_text("/*") else return styles
  before + without_comments(rest.cut_text("*/").1 else "")
}

test "a break doesn't count if it's commented out, or is only for the screen" {
  styles = `a { /* break-inside: avoid; */ } @media screen { b { break-before: page } }`
  expect page_breaks(styles + `c { top: 0; break-after: page }`) == [("c", "break-after: page")]
}

test "printed slips begin on a new page, and none that fits a page is split" with test_tabs {
  (slips, slip) = (".pinboard + .slips", ".slip")
  expect page_breaks(papers_styles) == [(slips, "break-before: page")]
  expect page_breaks(slip_styles) == [(slip, "break-inside: avoid")]

  tab = open_filled_sample()
  select_tab(tab, "Notice & slips")
  tab.set_printing(true)
  expect tab.count(css(".pinboard .notice")) == 1 and tab.count(css("{slips} .notice")) == 0
  expect tab.count(css("{slips} > {slip}")) == 5 and tab.count(css("{slips} > {slip} section")) == 8
}
