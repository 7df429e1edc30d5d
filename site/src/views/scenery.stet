// The backdrop, which is gray until the town is solved. Its colors are in scenery.css.
import ../geometry { height, width }

const far_houses = [
  (22, 262), (96, 251), (178, 222), (258, 196), (338, 177), (420, 169), (500, 173), (580, 187),
  (660, 207), (738, 224),
]

const cypresses = [
  (114, 252), (274, 197), (404, 174), (597, 196), (20, 412), (741, 350), (18, 640), (742, 548),
]

pub view Scenery(is_sunny: Bool) {
  <g class.sunny={is_sunny}>
    <linearGradient id="sky" x2="0" y2="1">
      <stop class="zenith" offset="0"/>
      <stop class="horizon" offset="0.35"/>
    </linearGradient>
    <rect fill="url(#sky)" width={width} height={height}/>
    <g class="rainbow">
      for band in 0..6 {
        <circle class="tint-{band}" cx="380" cy="470" r={420 - 11 * band}/>
      }
    </g>
    <path class="far-hill" d="M0 205Q90 160 200 200T480 190T760 165V730H0Z"/>
    for i, (x, y) in far_houses key i {
      <g transform="translate({x} {y})">
        <path class="far-wall tint-{i % 6}" d="M-11 8V-17H11V8Z"/>
        <path class="far-roof" d="M-14-16L0-28L14-16ZM-6-11h4v5h-4ZM2-11h4v5h-4Z"/>
      </g>
    }
    <path class="terrace-1" d="M0 262Q70 262 170 222T420 167Q520 167 620 196T760 226V730H0Z"/>
    <path class="terrace-2" d="M0 405Q120 400 260 352T540 322T760 345V730H0Z"/>
    <path class="terrace-3" d="M0 500Q130 462 300 482T600 505T760 462V730H0Z"/>
    <path class="terrace-4" d="M0 622Q160 628 330 598T760 596V730H0Z"/>
    for i, (x, y) in cypresses key i {
      <path class="cypress" transform="translate({x} {y})" d="M-2 4V-2Q-13-8 0-42Q13-8 2-2V4Z"/>
    }
    <rect class="street" y="686" width={width} height="44"/>
    <path class="curb" d="M0 686H{width}"/>
    <path class="cobbles" d="M0 712H{width}M16 723H{width}"/>
  </g>
}
