// The view from the roadside, with a camera that follows the car.
import ../car { Car }
import ../engine { Engine }
import ./racer { Racer }

const width = 900.0

// The road is drawn shorter than the car's own scale would have it, or it would only be a blur.
const pixels_per_meter = 18.0

pub view Roadside(engine: Engine, car: Car, time: F64, listener_along: F64, has_start_line: Bool) {
  live scroll = car.position * pixels_per_meter
  live listener_x = width / 2.0 + listener_along * pixels_per_meter - @scroll

  <svg
    class="drawing roadside"
    viewBox="0 0 900 320"
    preserveAspectRatio="xMidYMax slice"
    role="img"
    aria-label="A racing car on a country road at dusk"
  >
    <Sky/>
    <Layer scroll={@scroll * 0.03}>
      <path
        fill="#b8506a"
        d="M0 190Q70 140 150 168T310 160T470 182T640 186T790 170T901 190V260H0Z"
      />
    </Layer>
    <Layer scroll={@scroll * 0.12}>
      <path fill="#72355f" d="M0 212Q110 176 230 204T470 208T700 200T901 212V260H0Z"/>
    </Layer>
    <Layer scroll={@scroll * 0.45}><Poplars/></Layer>
    <Layer scroll={@scroll}><Road/></Layer>
    if has_start_line { <path class="start-line" d="M{640.0 - @scroll} 258l14 46"/> }
    for meters in [50, 100, 150].filter(mark => F64(mark) < listener_along - 14.0) {
      <g class="marker" transform="translate({@listener_x - F64(meters) * pixels_per_meter} 256)">
        <path d="M0 0V-34"/>
        <rect x="-24" y="-56" width="48" height="24" rx="3"/>
        <text y="-39">"{meters} m"</text>
      </g>
    }
    <g transform="translate({width / 2.0} 290)"><Racer engine={engine} car={car} time={time}/></g>
    <g class="listener" transform="translate({@listener_x.round()} 320)">
      <path d="M-46 0Q-46 -44 -14 -50L-10 -60Q-20 -70 -19 -88H19Q20 -70 10 -60L14 -50Q46 -44 46 0Z"/>
      <path d="M-34 -85Q0 -78 34 -85Q30 -91 20 -92L16 -110Q0 -104 -16 -110L-20 -92Q-30 -91 -34 -85Z"/>
    </g>
  </svg>
}

// A strip of scenery that repeats, so two copies always cover the picture.
view Layer(scroll: F64, children: view()) {
  for tile in 0..2 {
    <g transform="translate({F64(tile) * width - scroll.floor_mod(width)})">children()</g>
  }
}

view Sky() {
  <linearGradient id="dusk" x2="0" y2="1">
    <stop offset="0" stop-color="#2c2352"/>
    <stop offset="0.4" stop-color="#a2456d"/>
    <stop offset="0.75" stop-color="#ff9455"/>
  </linearGradient>
  <rect width={width} height="260" fill="url(#dusk)"/>
  <circle cx="700" cy="160" r="96" fill="#ffd27d" opacity="0.14"/>
  <circle cx="700" cy="160" r="62" fill="#ffdf9b"/>
  <path class="clouds" d="M90 96h150M150 110h140M560 118h130M610 132h170M740 52h90"/>
}

view Poplars() {
  for (x, height) in [(40, 52), (72, 40), (330, 46), (590, 38), (618, 56), (800, 42)] key x {
    <ellipse fill="#40244d" cx={x} cy={244 - height} rx={height / 4} ry={height}/>
  }
}

view Road() {
  <path fill="#54305a" d="M0 232h901v26H0Z"/>
  <path class="wall-posts" d="M0 243h900"/>
  <path fill="#292238" d="M0 256h901v64H0Z"/>
  <path class="lane" d="M0 276h900"/>
  <path fill="#1b1628" d="M0 305h901v15H0Z"/>
}
