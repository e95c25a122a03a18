// A report is lost only when he has said yes to losing it.
import test_tabs { BrowserTab, css, wait }
import ./chance { Chance, LoadedDice }
import ./helpers/browser { open_page, save, saved }
import ./helpers/examples { first_check_after, herd_of }
import ./helpers/steps { call_at_once }
import ./helpers/windows { upright_tablet }
import ./rules/legs { Answer }
import ./rules/progress { Progress }
import ./rules/signs { Signs }

with test_tabs, Chance = LoadedDice {}

// Only cows 1 to 3 are lame, and this many cows have been called, all correctly.
fn record_after(called: Int) -> Progress {
  herd =
    herd_of(number => if number <= 3 { :lame(:left_hind, Signs { head_nod: 5 }) } else { :sound })
  first_check_after(herd[..called].map(cow => cow.condition.answer()), herd: herd)
}

fn caught(tab: BrowserTab) -> List<Text> { tab.texts(css(".figures > :first-child dt + dd")) }
fn is_asking(tab: BrowserTab) -> Bool { tab.count(css("dialog[open]")) == 1 }

test "on a tablet, a second tap where the last answer was doesn't lose the report" {
  set_time_limit(3m)
  tab = open_page(record: record_after(19), window: upright_tablet, has_touch: true)
  for button in ["Herd check", "Send her in"] { tab.tap(button) }
  wait(2s)
  (sound, across) = (tab.bounding_box("Sound"), each(0.02, 0.5, 0.8, 0.9, 0.98))
  (x, y) = (across * sound.width, each(0.2, 0.8) * sound.height)
  tab.finger_down("Sound", x, y)
  tab.finger_up()
  wait(600ms)
  page = tab.bounding_box(css("html"))
  tab.finger_down(css("html"), sound.x + x - page.x, sound.y + y - page.y)
  tab.finger_up()
  expect caught(tab) == ["3 of 3"] and saved(tab).check?.is_finished() == true
}

test "starting another check asks first, and only a yes loses the report" {
  set_time_limit(2m)
  tab = open_page(at: "Herd check", record: record_after(20))
  tab.click("See cow 2")
  tab.click("Start another check")
  expect is_asking(tab) and tab.has_text(css("dialog"), "report will be lost")
  if each(false, true) { tab.press("escape") } else { tab.click("Keep the report") }
  expect caught(tab) == ["3 of 3"] and tab.has_text(css("#chosen-cow"), "Cow 2 is lame")
  tab.reload()
  tab.click("Herd check")
  expect caught(tab) == ["3 of 3"] and saved(tab) == record_after(20)

  for button in ["Start another check", "Start another"] { tab.click(button) }
  expect tab.is_visible("Cow 1 is waiting") and tab.is_focused("Send her in")
  tab.click("Your record")
  expect tab.count(css(".past-checks tbody tr")) == 1 and saved(tab).cows_seen() == 20
}

test "with no report to lose, starting a check asks nothing" {
  tab = open_page(at: "Herd check")
  if each(false, true) { tab.press("n") } else { tab.click("Start a check") }
  expect tab.is_visible("Cow 1 is waiting") and not is_asking(tab)
}

test "a yes changes nothing if another tab has since begun, finished or given up a check" {
  set_time_limit(2m)
  (called, gives_up, shown) =
    each((2, false, "Cow 3 is waiting"), (20, false, "0 of 5"), (2, true, "Start a check"))
  (first, second) =
    (open_page(at: "Herd check", record: record_after(20)), open_page(at: "Herd check"))
  first.click("Start another check")
  expect is_asking(first)
  for button in ["Start another check", "Start another"] { second.click(button) }
  call_at_once(second, List.filled(called, Answer.sound))
  if gives_up {
    for button in ["Give up", "Give it up"] { second.click(button) }
  }

  before = saved(second)
  first.click("Start another")
  expect saved(first) == before and first.is_visible(shown) and second.is_visible(shown)
}

test "a tab that hasn't heard of a report doesn't start a check over it" {
  set_time_limit(1m)
  tab = open_page(at: "Herd check")
  save(tab, record_after(20), is_heard: false)
  if each(false, true) { tab.press("n") } else { tab.click("Start a check") }
  expect caught(tab) == ["3 of 3"] and saved(tab) == record_after(20)
}

test "a yes starts no check if another tab has since started over" {
  set_time_limit(1m)
  first = open_page(at: "Herd check", record: record_after(20))
  second = open_page(at: "Herd check")
  expect caught(first) == ["3 of 3"] and caught(second) == ["3 of 3"]
  first.click("Start another check")
  for button in ["Your record", "Start over", "Erase it"] { second.click(button) }
  first.click("Start another")
  expect first.is_visible("Start a check") and saved(first) == Progress {}
}
