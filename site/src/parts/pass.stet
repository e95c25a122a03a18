// A cow's pass from one barn to the other, before she's called. `walked` is counted in strides.
import ../picture/lane { Lane, pass_strides }
import ../rules/gait { gait_of }
import ../rules/legs { Heading }
import ../rules/look { Look }
import ../rules/signs { Condition }

// Nothing here depends on her condition but the way that she moves.
pub view Pass(condition: Condition, look: Look, heading: Heading, walked: F64) {
  live walk = gait_of(condition)

  <Lane gait={@walk} look={look} heading={heading} time={walked} marked={none} has_barns={true}/>
}

pub view PassProgress(walked: F64) {
  <progress aria-label="How far she has walked" max={pass_strides} value={walked}></progress>
}
