// The fog on the windshield. The player's mark is written in it, as if with a finger.
import ../game
import ../words
import ./handwriting
import ./layer { Layer }

pub view Fog() {
  live line = if game.mark is some(mark) { words.seconds(mark) } else { "when?" }

  <Layer class="fog" class.thick={game.phase == :marking}>
    <radialGradient id="breath" cy="0.4" r="0.7">
      <stop stop-color="#c3cce4" stop-opacity="0.7"/>
      <stop offset="1" stop-color="#8391b8" stop-opacity="0.55"/>
    </radialGradient>
    <mask id="finger-marks">
      <rect width={layer.width} height={layer.height} fill="white"/>
      <g class="writing" transform="translate(685 130) rotate(-4)">
        for i, letter in handwriting.write(@line) key i {
          <path d={letter.path} transform="translate({letter.left} 0)"/>
        }
      </g>
    </mask>
    <rect width={layer.width} height={layer.height} fill="url(#breath)" mask="url(#finger-marks)"/>
  </Layer>
}
