// The sky and the light, which follow the time of day.
import math { pi }
import ../rules/valley { height, width }

const minutes_a_day = 24 * 60
const sunrise = 5 * 60
const sunset = 21 * 60

table light_at(hour: Int) -> Literal {
  5..=7   => "dawn"
  8..=17  => "daylight"
  18..=20 => "dusk"
  else    => "night"
}

// How far the sun, or at night the moon, has crossed the sky, from 0 to 1.
fn crossing(time: Int) -> F64 {
  since_sunrise = F64((time - sunrise).floor_mod(minutes_a_day))
  daylight = F64(sunset - sunrise)
  if since_sunrise < daylight { return since_sunrise / daylight }
  (since_sunrise - daylight) / (F64(minutes_a_day) - daylight)
}

expect crossing(13 * 60) == 0.5 and crossing(25 * 60) == 0.5

pub view Sky(time: Int) {
  live x = 330.0 + 360.0 * crossing(time)
  live y = 90.0 - 58.0 * (pi * crossing(time)).sin()

  <g class={light_at(time / 60 % 24)}>
    <linearGradient id="sky" x2="0" y2="1">
      <stop class="zenith" offset="0"/>
      <stop class="horizon" offset="0.8"/>
    </linearGradient>
    <rect width={width} height="150" fill="url(#sky)"/>
    <circle class="sun" r="19" style.translate="{@x}px {@y}px"/>
    <path class="clouds" d="M 60 34 h 70 m -45 -9 h 28 M 560 52 h 80 m -58 -9 h 34 M 880 30 h 60"/>
  </g>
}

pub view Nightfall(time: Int) {
  <rect class="shade {light_at(time / 60 % 24)}" width={width} height={height}/>
}
