// The example in README.md, step by step.
import test_tabs { css, open_tab }
import server/scenarios
import ./account { join_by_form, sign_in_by_form }
import ./main { play }
import ./screen_helpers { add_each, filled_in, finish }

test "a commissioner opens the sample, and sees a new resident's proposal"
    with scenarios, test_tabs {
  set_time_limit(2m)
  play(() => {
    office = open_tab("/")
    sign_in_by_form(office, "admin", "a-password")
    for label in ["Add a sample town", "Open to residents", "Open it"] { office.click(label) }

    home = open_tab("/", browser: "private")
    join_by_form(home, "Ann")
    home.click("Alder Bay council wards (sample)")
    add_each(home, ["Old Town", "Market Cross", "St. Brigid"])
    expect home.texts(css(".total")) == ["15,550"]
    finish(home)
    home.click("Submit proposal")

    office.click("Proposals")
    expect office.is_visible("Ann's proposal") and filled_in(office) == 21
    office.click("Kept together")
    expect office.texts(css(".findings li"))
      == ["Group 1 Old Town, Market Cross, St. Brigid at least 1 resident"]
  })
}
