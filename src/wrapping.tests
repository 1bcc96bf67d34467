// Whatever people type wraps, so that no screen has to be scrolled sideways.
import test_tabs { css }
import server/scenarios
import ./callbacks { Office }
import ./main { play }
import ./recommendations { guidance_for }

test "a title of 100 letters with no space fits a phone's screen" with scenarios, test_tabs {
  set_time_limit(2m)
  play(() => {
    Office { sam, ann, book, case_id, .. } = take Office()
    title = "W".repeat(100)
    _ = sam.send(Server.recommendations.add(book.worm, guidance_for(title, 7)))
    tab = ann.open_tab("/")
    tab.resize(390, 800)
    for address in ["/cases/{case_id}", "/advice", "/results"] {
      tab.visit(address)
      expect tab.has_text(css("main"), title)
      expect (address, tab.overflows_horizontally(css("html"))) == (address, false)
    }
  })
}
