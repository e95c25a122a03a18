import test_tabs { BrowserTab, css, role, wait }
import ./helpers/browser { open_page }
import ./helpers/onlooker { diagnose, onlooker_rate, position, watch_a_stride }
import ./helpers/sight { read, survey }

with test_tabs

// Some of these tests time her walk to within a frame, so they have as many as a browser does.
const full_rate = 60

fn pose(tab: BrowserTab) -> Text? { tab.attribute(css(".near .front .hoof"), "transform") }

fn is_walking(tab: BrowserTab) -> Bool {
  before = pose(tab)
  wait(200ms)
  pose(tab) != before
}

test "she walks until she's paused" {
  tab = open_page(at: "Study pen", frame_rate: full_rate)
  expect is_walking(tab)
  tab.click("Pause")
  expect not is_walking(tab)
  tab.click("Play")
  expect is_walking(tab)
}

test "she waits to be played for someone who prefers less motion" {
  tab = open_page(frame_rate: full_rate, prefers_less_motion: true)
  expect not is_walking(tab)
  tab.click("Study pen")
  expect not is_walking(tab)
}

test "turning her round shows her other side" {
  tab = open_page(at: "Study pen", frame_rate: full_rate)
  expect tab.is_visible("Her right side is toward you.")
  expect tab.attribute(css(".cow"), "transform") == "scale(1 1) translate(-28 0)"
  tab.click("Turn her round")
  expect tab.is_visible("Her left side is toward you.")
  expect tab.attribute(css(".cow"), "transform") == "scale(-1 1) translate(-28 0)"
}

test "the sore leg that's marked is her own, whichever way she walks" {
  tab = open_page(at: "Study pen", frame_rate: full_rate)
  tab.click("Left front")
  expect tab.count(css(".leg.marked")) == 1 and tab.count(css(".far .front.leg.marked")) == 1
  tab.click("Turn her round")
  expect tab.count(css(".leg.marked")) == 1 and tab.count(css(".near .front.leg.marked")) == 1
}

test "the last sign that locates her sore leg can't be taken away" {
  tab = open_page(at: "Study pen", frame_rate: full_rate)
  tab.type("Short step", "0")
  tab.type("Head nod", "0")
  expect tab.count(role(:alert)) == 0
  for _ in 0..2 {
    tab.type("Brief stance", "0")
    expect tab.texts(css("output")) == ["absent", "faint", "absent", "clear"]
    expect tab.value("Brief stance") == "1" and tab.count(role(:alert)) == 1
  }

  tab.type("Head nod", "2")
  tab.type("Brief stance", "0")
  expect tab.texts(css("output")) == ["absent", "absent", "slight", "clear"]
  expect tab.count(role(:alert)) == 0
}

test "a sound cow has no signs, and gets them back with a sore leg" {
  tab = open_page(at: "Study pen", frame_rate: full_rate)
  tab.type("Arched back", "5")
  tab.click("Sound")
  expect tab.texts(css("output")) == ["absent", "absent", "absent", "absent"]
  expect tab.is_disabled("Arched back") and tab.count(css(".marked")) == 0
  tab.click("Left hind")
  expect tab.texts(css("output")) == ["clear", "clear", "clear", "obvious"]
}

fn bars(tab: BrowserTab, leg: Str) -> List<Text> {
  selector = ".{leg} .stance"
  List.filled_by(tab.count(css(selector)), i => {
    bar = css("{selector}:nth-child({i + 1})")
    "{tab.attribute(bar, "x") else "?"}+{tab.attribute(bar, "width") else "?"}"
  })
}

test "the chart of a sound cow has even bars and steps" {
  tab = open_page(at: "Study pen", frame_rate: full_rate)
  tab.click("Sound")
  expect bars(tab, "left_hind") == ["0+68", "100+68"]
  expect bars(tab, "right_front") == ["0+43", "75+68", "175+25"]
  expect tab.texts(css(".down")) == ["1.02 s", "1.02 s", "1.02 s", "1.02 s"]
  expect tab.texts(css(".step")) == ["72 cm", "72 cm", "72 cm", "72 cm"]
  expect tab.texts(css(".topline")) == ["Head steady Back level"]
}

test "the chart shows each sign on the row of the sore leg" {
  tab = open_page(at: "Study pen", frame_rate: full_rate)
  tab.click("Left front")
  tab.type("Short step", "2")
  tab.type("Brief stance", "5")
  expect tab.texts(css(".foot .name"))
    == ["Left front far", "Right front near", "Left hind far", "Right hind near"]
  expect tab.texts(css(".foot.marked .name")) == ["Left front far"]
  expect bars(tab, "left_front") == ["34+41", "134+41"]
  expect tab.texts(css(".down")) == ["0.61 s", "1.02 s", "1.02 s", "1.02 s"]
  expect tab.texts(css(".step")) == ["62 cm", "82 cm", "72 cm", "72 cm"]
  expect tab.texts(css(".topline")) == ["Head lifts 16 cm Back arched 13 cm"]
  expect (tab.attribute(css(".trace"), "points") else "").contains(" 59,-16.0 ")
  tab.click("Right hind")
  expect tab.texts(css(".topline")) == ["Head dips 16 cm Back arched 13 cm"]
  expect (tab.attribute(css(".trace"), "points") else "").contains(" 84,16.0 ")
}

test "dragging along the chart stops her at that moment" {
  tab = open_page(at: "Study pen", frame_rate: full_rate)
  tab.click("Sound")
  tab.type("Moment in her walk", "159")
  expect not is_walking(tab) and tab.is_visible("Play")

  // The right front is halfway through its swing, and the left front is halfway through its stance.
  expect tab.texts(css(".foot.planted .name"))
    == ["Left front far", "Left hind far", "Right hind near"]
  expect tab.attribute(css(".far .front .hoof"), "transform") == "translate(54.00 0.00) rotate(0.0)"
}

test "slow motion takes three times as long over a stride" {
  tab = open_page(at: "Study pen", frame_rate: full_rate)
  tab.click("Slow motion")
  tab.type("Moment in her walk", "10")
  tab.click("Play")
  wait(2290ms)
  expect tab.value("Moment in her walk") == "60"
}

test "each locating sign, alone and at its faintest, draws the leg that was chosen" {
  set_time_limit(3m)
  locators = ["Short step", "Brief stance", "Head nod"]
  kept = each("Short step", "Brief stance", "Head nod")
  tab = open_page(at: "Study pen", frame_rate: onlooker_rate)
  for sign in locators {
    tab.type(sign, if sign == kept { "1" } else { "0" })
  }

  for _ in 0..2 {
    for answer in ["Left front", "Right front", "Left hind", "Right hind"] {
      tab.click(answer)
      expect diagnose(tab) == answer
    }

    tab.click("Turn her round")
  }
}

test "an arched back raises the middle of her spine" {
  tab = open_page(at: "Study pen", frame_rate: full_rate)
  tab.type("Arched back", "0")
  expect (tab.attribute(css(".cow .body"), "d") else "").contains("Q -2.00 -140.00 ")
  tab.type("Arched back", "5")
  expect (tab.attribute(css(".cow .body"), "d") else "").contains("Q -2.00 -159.35 ")
}

test "her spine is raised by as much as the chart says" {
  tab = open_page(at: "Study pen", frame_rate: onlooker_rate)
  tab.type("Arched back", "0")
  level = watch_a_stride(tab).back
  tab.type("Arched back", "5")
  raised = watch_a_stride(tab).back - level
  expect tab.texts(css(".topline > :last-child")) == ["Back arched {raised.to_fixed(0)} cm"]
}

test "a planted hoof stands in its own print, and keeps its place on the passing ground" {
  tab = open_page(at: "Study pen", frame_rate: full_rate)
  tab.click("Sound")
  if each(false, true) { tab.click("Turn her round") }
  facing = position(tab, ".cow").0
  var places = List<F64>()

  // Both front feet are down from tick 25 to tick 43.
  for tick in ["30", "40"] {
    tab.type("Moment in her walk", tick)
    toe = position(tab, ".near .front .hoof").0
    expect position(tab, ".near .prints.front").0.is_near(toe - 7.0, 0.02)
    places.push(facing * toe - position(tab, ".lane > g:has(> .track)").0)
  }

  expect places[0].is_near(places[1], 0.02)
}

test "the leg that's marked is the one that steps short, and it stands in the marked print" {
  tab = open_page(at: "Study pen", frame_rate: full_rate)
  tab.type("Short step", "5")
  if each(false, true) { tab.click("Turn her round") }

  // At these ticks a sound foot is 13 cm ahead of its shoulder or hip, which are 54 cm from her
  // middle.
  for (label, tick, toe) in [
    ("Left front", 50, 42.0), ("Right front", 0, 42.0), ("Left hind", 25, -66.0),
    ("Right hind", 75, -66.0),
  ] {
    tab.click(label)
    tab.type("Moment in her walk", "{tick}")
    expect position(tab, ".leg.marked .hoof").0.is_near(toe, 0.1)
    expect position(tab, ".prints.marked").0.is_near(toe - 7.0, 0.1)
    expect tab.count(css(".prints.marked ~ .leg.marked")) == 1
  }
}

test "her hide is shaded over the near legs as they're drawn, and her neck holds her head" {
  tab = open_page(at: "Study pen", frame_rate: full_rate)
  tab.type("Head nod", "5")
  if each(false, true) { tab.click("Turn her round") }
  [body, head] = survey(tab, ["body", "head"]) else panic("she has a body and then a head")
  for answer in ["Left front", "Right hind"] {
    tab.click(answer)
    for tick in ["5", "55", "80"] {
      tab.type("Moment in her walk", tick)
      limbs = ["hind", "front"].map(end => read(tab, ".near .{end} .limb", "d"))
      for copies in ["#hide > :not(:first-child)", ".muscle", ".crease:not(.faint)"] {
        expect [1, 2].map(n => read(tab, ".cow :nth-child({n} of {copies})", "d")) == limbs
      }

      expect head.spot(tab, x: 3.0, y: 14.0).is_inside(body.outline(tab))
    }
  }
}
