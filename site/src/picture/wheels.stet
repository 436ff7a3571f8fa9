// The four kinds of wheel, each drawn about the origin with a radius of 20.
import ../rules/design { Wheel }

pub view WheelDrawing(wheel: Wheel, is_turning: Bool) {
  <g class="wheel {wheel.name}" class.turning={is_turning}>
    if wheel == :turbine {
      <path class="casing" d="M -24 -20 H 0 A 20 20 0 1 1 -19 -6 H -24 Z"/>
    }
    <g class="rotor">
      match wheel {
        :undershot => {
          <circle r="13"/>
          <Around count={8} part="M 0 0 V -20 M 1.5 -20 v 7"/>
        }
        :breast => {
          <circle r="15"/>
          <circle r="6"/>
          <Around count={8} part="M 0 0 V -15"/>
          <Around count={16} part="M 0 -15 V -20"/>
        }
        :overshot => {
          <circle r="19.5"/>
          <circle r="14"/>
          <Around count={6} part="M 0 0 V -14"/>
          <Around count={14} part="M 0 -14 l -4 -5"/>
        }
        :turbine => <Around count={9} part="M 0 -3 q 8 -3 4 -12"/>
      }
      <circle class="hub" r="2.5"/>
    </g>
  </g>
}

view Around(count: Int, part: Str) {
  for index in 0..count {
    <path d={part} transform="rotate({360.0 * F64(index) / F64(count)})"/>
  }
}
