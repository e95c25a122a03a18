// Every window that the layout is tried in, and why. Any other test has one of 1280 by 800.

// A width and a height, in pixels.
pub type Viewport = (Int, Int)

// She's never smaller in a middling window than she is in this one.
pub const small_phone: Viewport = (360, 660)

// This is narrower than any that's catered for, and leaves the tables least room.
pub const tiny_phone: Viewport = (320, 500)

// This is the narrowest and shortest middling window.
pub const smallest_sideways: Viewport = (640, 300)

// Common phones, with and without a browser's bars, the corners of the range, the first width past
// a narrow phone's, and each side of the height at which the page's header shrinks.
pub const sideways_phones: List<Viewport> = [
  (640, 360), (667, 375), (740, 360), (844, 390), (932, 430), (640, 430), (932, 360), (641, 360),
  (844, 330), (956, 440), (640, 300), (960, 300), (640, 500), (960, 500), (960, 359), (960, 360),
]

// These are tried by touch and by mouse. A mouse's answers show their keys, and so take more room.
pub const everyday_windows: List<Viewport> = [
  // Small tablets, and halves of a laptop's screen.
  (640, 501), (640, 700), (683, 640), (768, 700), (853, 533), (960, 528), (960, 600), (960, 760),
  (960, 820),

  // Sideways phones.
  (740, 360), (844, 330), (844, 390),

  // An upright phone, an upright tablet and a laptop.
  (390, 844), (768, 1024), (1280, 800),
]

// Windows from all over the middling range, with its edges. Each width has heights that the others
// skip, which are `step` apart.
pub fn middling_windows(step: Int) -> List<Viewport> {
  var windows = List<Viewport>()
  for index, width in [640, 641, 700, 768, 830, 900, 960] {
    // The second is the shortest that has one column.
    windows.extend([(width, 300), (width, max(width, 840))])
    for height in 301 + index * step / 7..1100 by step { windows.push((width, height)) }
  }

  windows
}

// Each of these is just inside an edge of the middling range, and is paired with one just outside.
// The narrow edge is left out, since a window that's outside it is a phone.
pub const middling_edges: List<(Viewport, Viewport)> = [
  ((960, 600), (961, 600)), ((700, 300), (700, 299)), ((700, 839), (700, 840)),
  ((900, 899), (900, 900)),
]

// Nothing scrolls in so tall a window, so the page's header stays in view when it's resized.
pub const endless_phone: Viewport = (360, 3000)

// Short, narrow and upright windows, where something has to be scrolled to. In the last three, the
// lane stays put as the rest scrolls.
pub const cramped_windows: List<Viewport> = [
  (1280, 600), (740, 360), (640, 300), (960, 300), (960, 360), (640, 700), (700, 760), (320, 500),
  (375, 553), (360, 660), (640, 840), (840, 840),
]

// The lane is out of sight here by the time that the foot of the chart is in view.
pub const shorter_than_the_chart: Viewport = (660, 360)

// In these two, "Start another check" can come to lie where a check's last answer was.
pub const upright_tablet: Viewport = (768, 1024)
pub const tall_tablet: Viewport = (860, 1300)

// The pad is tried in wide, upright and sideways windows, and in a language that runs right to
// left.
pub const pad_windows: List<(Viewport, Text)> = [
  ((1280, 800), "en"), ((360, 800), "en"), ((1280, 800), "ar"), ((640, 360), "en"),
  ((932, 430), "ar"), ((960, 300), "en"),
]

// The table of calls is read cell by cell on two upright phones, a tablet and a sideways phone.
pub const table_windows: List<Viewport> = [(390, 844), (360, 740), (820, 1180), (844, 390)]

// Every table is fitted to each width that a phone might have, and to each side of those at which
// the page's layout changes. The two heights give a middling width both of its layouts.
pub const table_widths: List<Int> = List.filled_by(16, index => 360 + 5 * index)
  + [480, 540, 639, 640, 641, 700, 756, 757, 768, 820, 960, 961, 1120, 1121, 1280, 1920]

pub const table_heights: List<Int> = [400, 1000]
