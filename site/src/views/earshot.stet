// The circles on the map: how far each thing here would carry, and the sound that's going out now.
import ../audio/speaker { stroke_gap }
import ../game
import ../playback
import ../rules/sounds { Sound }
import ../rules/things { things_at }
import ../rules/valley { Point, width }
import ./strike_list

pub view Earshot() {
  if playback.wave is some(wave) {
    <Ripples key={(playback.progress?.strike.number, playback.progress?.wave)} sound={wave.sound}/>
  } else if game.today.is_over {
    <Peal from={game.today.stop.at}/>
  } else {
    for thing in things_at(game.today.stop) {
      <circle
        id="earshot-{thing.name}"
        class="earshot"
        class.considered={strike_list.considered == thing}
        cx={thing.stop.at.x}
        cy={thing.stop.at.y}
        r={thing.reach}
      />
    }
  }
}

view Peal(from: Point) {
  <g transform="translate({from.x} {from.y})">
    for ring in 0..4 {
      <circle class="peal" r={width} style.animation-delay="{ring * 800}ms"/>
    }
  </g>
}

view Ripples(sound: Sound) {
  <g class="sounding" transform="translate({sound.from.x} {sound.from.y})">
    <circle class="earshot considered" r={sound.reach}/>
    for stroke in 0..sound.call.strokes {
      <circle
        class="ripple"
        r={sound.reach}
        style.animation-delay="{(stroke_gap * stroke).ms()}ms"
      />
    }
  </g>
}
