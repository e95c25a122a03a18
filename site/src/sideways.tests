// Tests in Chromium of the drill and the herd check on a phone that's held sideways.
import test_tabs { BoundingBox, BrowserTab, css, wait }
import ./chance { Chance, LoadedDice, dice_for }
import ./helpers/browser { open_page, save_text }
import ./layout { expect_buttons_by_their_legs, expect_three_strides_in_full_view, zoom }
import ./rules/deal
import ./rules/herd { HerdCow }
import ./rules/legs { Heading, answers }
import ./rules/look { Look }
import ./rules/skill { Skills }

with test_tabs, Chance = LoadedDice {}

// Common phones, with and without a browser's bars, the corners of the range, the first width past
// a narrow phone's, and each side of the height at which the page's header shrinks.
const phones: List<(Int, Int)> = [
  (640, 360), (667, 375), (740, 360), (844, 390), (932, 430), (640, 430), (932, 360), (641, 360),
  (844, 330), (956, 440), (640, 300), (960, 300), (640, 500), (960, 500), (960, 359), (960, 360),
]

// She's of the largest size, and has the longest name and breed.
const largest = Look { name: "Buttercup", coat: :belted, size: 110 }

data Phone { tab: BrowserTab, width: Int, height: Int }

fn open_phone(width: Int, height: Int) -> Phone {
  Chance.dice = dice_for(:sore(:right_front), heading: Heading.all[width % 2], look: largest)
  Phone { tab: open_page(window: (width, height), has_touch: true), width, height }
}

// Where it is, which has to be wholly in the window.
fn Phone.seen(self, target: Str) -> BoundingBox {
  box = @tab.bounding_box(target)
  expect 0.0 <= box.x and box.x + box.width <= F64(@width)
  expect 0.0 <= box.y and box.y + box.height <= F64(@height)
  box
}

fn Phone.expect_ready_to_call(self, control: Str) {
  lane = @seen(css(".lane"))
  _ = @seen(control)
  for answer in answers {
    button = @seen(answer.label())
    expect button.width >= 44.0 and button.height >= 44.0 and not button.overlaps(lane)
    expect not @tab.overflows_horizontally(answer.label())
  }

  expect not @tab.overflows_horizontally(css("html"))
}

fn Phone.expect_verdict_beside_replay(self) {
  expect not @seen(css("#verdict")).overlaps(@seen(css(".lane")))
}

test "on any sideways phone, he can watch her, call her and see the verdict without scrolling" {
  set_time_limit(3m)
  (width, height) = each(phones)
  phone = open_phone(width, height)
  tab = phone.tab
  tab.tap("Send in the first cow")
  expect_three_strides_in_full_view(tab)
  phone.expect_ready_to_call("Pause")

  // This call has the longest verdict.
  tab.tap("Left hind")
  phone.expect_verdict_beside_replay()

  // He reads down to the chart before he goes on.
  tab.hover("Moment in her walk")
  tab.tap("Next cow")
  phone.expect_ready_to_call("Pause")
  wait(12s)
  phone.expect_ready_to_call("Walk her back")

  // Coming back from another screen leaves the page's header in view too.
  tab.tap("Your record")
  tab.tap("Drill")
  tab.scroll_by(css("h1"), 0.0, -500.0)
  _ = phone.seen(css(".page > header"))
  phone.expect_ready_to_call("Walk her back")
  tab.tap("Walk her back")
  phone.expect_ready_to_call("Pause")
  _ = phone.seen(css(".practice"))
  tab.tap("Sound")
  phone.expect_verdict_beside_replay()

  // A call by key brings them both back, if he has scrolled away.
  tab.press("n")
  wait(2s)
  tab.hover(css(".reminders > :last-child"))
  tab.press("x")
  phone.expect_verdict_beside_replay()
}

test "on any sideways phone, he can send in a herd's cows, watch and call them without scrolling" {
  set_time_limit(3m)
  (width, height) = each(phones)
  phone = open_phone(width, height)
  tab = phone.tab
  dealt = deal.deal(Skills {}, 0, Chance.dice)
  Chance.herd =
    List.filled(20, HerdCow { look: largest, heading: dealt.heading, condition: dealt.condition })
  tab.press("n")
  in_the_drill = tab.bounding_box(css(".lane"))
  for button in ["Herd check", "Start a check"] { tab.tap(button) }
  phone.expect_ready_to_call("Send her in")
  tab.tap("Send her in")
  expect_three_strides_in_full_view(tab)
  phone.expect_ready_to_call(css("hgroup"))
  expect zoom(tab.bounding_box(css(".lane"))) == zoom(in_the_drill)
  expect_buttons_by_their_legs(tab)

  // Coming back from another screen leaves the page's header in view too.
  for button in ["Your record", "Herd check"] { tab.tap(button) }
  tab.scroll_by(css("h1"), 0.0, -500.0)
  _ = phone.seen(css(".page > header"))
  phone.expect_ready_to_call(css("hgroup"))
  tab.hover("Give up")
  tab.press("x")
  phone.expect_ready_to_call("Send her in")
}

fn zoom_in_the_drill(tab: BrowserTab) -> F64 {
  tab.press("n")
  lane = tab.bounding_box(css(".lane"))

  // A tab that's left open goes on drawing, which slows all the others.
  tab.close()
  zoom(lane)
}

test "on any sideways phone, she's at least as large as on a small upright one" {
  set_time_limit(2m)
  upright = zoom_in_the_drill(open_page(window: (360, 660)))
  for (width, height) in phones {
    expect zoom_in_the_drill(open_page(window: (width, height))) >= upright
  }
}

test "on any sideways phone, a double click on the lowest answer doesn't send in the next cow" {
  set_time_limit(2m)
  (width, height) = each(phones)
  tab = open_phone(width, height).tab
  Chance.dice = dice_for(:sound, look: largest)
  tab.press("n")
  wait(2s)
  lowest = tab.bounding_box("Sound")
  tab.click("Sound")
  expect not tab.bounding_box("Next cow").overlaps(lowest)
}

test "on any sideways phone, the study pen has her beside the choice of her sore leg" {
  set_time_limit(2m)
  (width, height) = each(phones)
  phone = open_phone(width, height)
  phone.tab.tap("Study pen")
  phone.expect_ready_to_call("Pause")
}

test "on any sideways phone, the notice of a damaged record is in view and in nobody's way" {
  set_time_limit(2m)
  (width, height) = each(phones)
  phone = open_phone(width, height)
  save_text(phone.tab, "<html>")
  _ = phone.seen(css(".unread"))
  phone.tab.tap("Send in the first cow")
  wait(2s)
  _ = phone.seen(css(".unread"))
  phone.expect_ready_to_call("Pause")
  phone.tab.tap("Sound")
  phone.expect_verdict_beside_replay()
}
