// README.md's example, followed word for word.
import test_tabs { css }
import ./page_helpers { download_report, open_logs }

const readme: Str = embed "../../README.md"

test "the example gives just the result that it shows" with test_tabs {
  set_time_limit(120s)
  [_, log, steps, report, _] = readme.split_text("```\n").list() else panic("it has two blocks")
  tab = open_logs(log)
  for row in steps.lines().filter(line => line.contains("| **")) {
    [_, moment, button, ..] = row.split('|').list() else panic("it's a row of the table")
    expect tab.texts(css(".when")) == ["Den · Tue Jan 5, {moment.trim()}"]
    tab.click(button.replace("*", "").trim())
  }

  settled = "Settled on 15 min, below 40 lux"
  expect tab.is_visible(settled) and steps.contains(settled)
  tab.click("See the results")
  expect download_report(tab) == report
}
