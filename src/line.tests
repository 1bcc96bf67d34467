import test_tabs { css }
import server/scenarios
import ./main { play }
import ./testing/accounts { signed_in }

test "an admin sets the time zone, and the line's day follows it" with scenarios, test_tabs {
  play(() => {
    tab = signed_in("admin").open_tab("/people")
    expect tab.has_text(css("main"), "where it's Monday, March 1, 2027.")
    tab.type("Time zone", "Atlantis")
    tab.click("Save the time zone")
    expect tab.is_visible("Choose one of the listed time zones.")

    // A scene starts at 09:00 UTC, which is 23:00 the day before in Honolulu.
    tab.type("Time zone", "honol")
    tab.click("Pacific/Honolulu")
    tab.click("Save the time zone")
    expect tab.has_text(css("main"), "where it's Sunday, February 28, 2027.")
  })
}
