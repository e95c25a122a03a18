import ./picture/cow { Cow }
import ./rules/gait { gait_of, stride_seconds }
import ./rules/look { Look }

var time = 0.0

task walk {
  var last_frame = await Window.next_frame()
  loop {
    now = await Window.next_frame()
    @time += min(now - last_frame, 100.0) / 1000.0 / stride_seconds
    last_frame = now
  }
}

view Page() {
  look = Look { name: "Clover", coat: :holstein, markings: 7 }

  <main class="flow">
    <h1>"Spotting the Sore Foot"</h1>
    <svg viewBox="-150 -190 300 210" role="img" aria-label="A walking cow">
      <Cow gait={gait_of(:sound)} look={look} heading={:rightward} time={@time} marked={none}/>
    </svg>
  </main>
}
