// Draws the residents where the clock has brought them.
import math { pi }
import ../rules/residents { Resident }
import ../state/pace
import ../state/session
import ./people { Figure }
import ./poses

pub view Walker(who: Resident) {
  live pose = poses.gliding(session.current, who, pace.tick_share)
  live steps_taken = (F64(session.tick) + pace.tick_share) / F64(who.pace)

  <g class="walker who-{who.name}" transform={@pose.at.translation()} opacity={@pose.opacity}>
    <g transform="scale({@pose.facing * 1.12} 1.12)">
      <Figure who={who} stride={(@steps_taken * pi).cos()} is_seated={@pose.is_seated}/>
    </g>
  </g>
}
