// Helpers for page tests. The onlooker is never told the answer. It works it out as a person would,
// from where the hooves and the head are drawn, and uses none of the page's own rules.
import json
import test_tabs { BrowserTab, css, open_tab, wait }
import ./rules/progress { Progress }

const frames_a_second = 40
const frames_a_stride = 60

pub fn open_page() -> BrowserTab {
  tab = open_tab("/")
  tab.set_frame_rate(frames_a_second)
  tab
}

pub fn open_drill(progress: Progress = Progress {}) -> BrowserTab {
  tab = open_page()
  tab.store(:local, "progress", json.encode(progress))
  tab.click(css(".next"))
  tab
}

// The two numbers that an element's transform begins with.
pub fn position(tab: BrowserTab, selector: Str) -> (F64, F64) {
  transform = tab.attribute(css(selector), "transform") else panic("{selector} has no transform")
  (_, some(rest)) = transform.cut('(') else panic("{selector} has an odd transform")
  numbers =
    rest.cut(')').0.split(' ').list().map(word => word.to_float() else panic("not a number"))
  (numbers[0], numbers[1])
}

// One foot's height and place in each frame of a stride.
data Trail { selector: Text, label: Text, xs: List<F64> = [], is_down: List<Bool> = [] }

fn Trail.frames_down(self) -> Int { @is_down.count(is_down => is_down) }

// Watches one stride, and returns the label of the answer that her walk points to.
pub fn diagnose(tab: BrowserTab) -> Text {
  faces_right = position(tab, ".cow").0 > 0.0
  (near, far) = if faces_right { ("Right", "Left") } else { ("Left", "Right") }
  var trails = List<Trail>(), head = List<F64>()
  for end in ["front", "hind"] {
    trails.push(Trail { selector: ".near .{end} .hoof", label: "{near} {end}" })
    trails.push(Trail { selector: ".far .{end} .hoof", label: "{far} {end}" })
  }

  for _ in 0..frames_a_stride {
    wait(1s / frames_a_second)
    head.push(-position(tab, ".cow .head").1)
    for edit trail in trails {
      (x, y) = position(tab, trail.selector)
      trail.xs.push(x)
      trail.is_down.push(y == 0.0)
    }
  }

  sore = [0, 1, 2, 3].filter(i => looks_sore(trails[i], trails[i ^ 1], head, i < 2))
  expect sore.size <= 1
  sore.first().map(i => trails[i].label) else "Sound"
}

fn looks_sore(foot: Trail, partner: Trail, head: [F64], is_front: Bool) -> Bool {
  if foot.frames_down() <= partner.frames_down() - 2 { return true }
  if foot.frames_down() >= partner.frames_down() + 2 { return false }
  if foot.xs.sum() / 60.0 < partner.xs.sum() / 60.0 - 4.0 { return true }

  // The head rests for half of each stride, so its middle height is its usual one.
  usual = head.sorted()[head.size / 2]
  nods = head.map(height => if is_front { height - usual } else { usual - height })
  peak = nods.find(nods.max() else 0.0) else 0
  nods[peak] > 2.5 and foot.is_down[peak] and not partner.is_down[peak]
}
