// The shore of the lake, with the ground cut away to show the pot.
import random

pub type Hour = dusk | night | morning

const stars: List<(Int, Int)> = scattered(50, 600, 280, 3)
const pebbles: List<(Int, Int)> = scattered(130, 1200, 140, 8)

fn scattered(count: Int, width: Int, height: Int, seed: u64) -> List<(Int, Int)> {
  var rng = random.new(seed), points = List<(Int, Int)>()
  for _ in 0..count { points.push((rng.below(width), rng.below(height))) }
  points
}

pub view HotSpring(hour: Hour) {
  <svg
    class="spring {hour.name}"
    viewBox="0 0 1200 600"
    preserveAspectRatio="xMaxYMax slice"
    role="img"
    aria-label="A turf farmhouse by a steaming lake, and a pot beside a hole in the shore"
  >
    <defs>
      <linearGradient id="spring-sky" x2="0" y2="1">
        <stop class="zenith" offset="0.25"/><stop class="horizon" offset="1"/>
      </linearGradient>
      <linearGradient id="spring-aurora" x1="0.35" x2="0.6" y2="1">
        <stop offset="0.25" stop-color="#a37bf0" stop-opacity="0.1"/>
        <stop offset="0.85" stop-color="#54e8a8"/>
      </linearGradient>
      <radialGradient id="spring-heat">
        <stop offset="0" stop-color="#ff9a3c" stop-opacity="0.9"/>
        <stop offset="1" stop-color="#c8401a" stop-opacity="0"/>
      </radialGradient>
      <filter id="spring-haze" x="-100%" y="-100%" width="300%" height="300%">
        <feGaussianBlur stdDeviation="9"/>
      </filter>
    </defs>
    <Sky/>
    <Land/>
    <Farmhouse/>
    <Pit/>
  </svg>
}

view Sky() {
  <rect width="1200" height="420" fill="url(#spring-sky)"/>

  // The stars keep to the right, away from the title.
  <g class="stars" fill="#fff" transform="translate(600 0)">
    for i, (x, y) in stars key i { <circle cx={x} cy={y} r={0.6 + F64(i % 3) * 0.35}/> }
  </g>
  <g class="aurora" fill="url(#spring-aurora)" filter="url(#spring-haze)">
    <path d="M620 215C740 170 820 250 940 180S1130 170 1230 100V-10C1120 60 1040 10 930 80S740 110 620 215Z"/>
    <path d="M660 100C760 90 860 130 1000 50L980-20C860 40 780 20 660 100Z" opacity="0.6"/>
  </g>
  <circle class="sun" cx="850" cy="330" r="34" fill="#ffe3a0"/>
}

view Land() {
  <path
    class="far"
    d="M0 350 130 318 260 338 400 310 540 345 650 290 700 268 770 272 830 330 900 322 1000 250 1060 236 1120 262 1200 300V420H0Z"
  />
  <path
    d="M650 290 700 268 770 272 792 294 755 284 730 298 702 284ZM965 275 1000 250 1060 236 1120 262 1075 258 1050 278 1020 262Z"
    fill="#fff"
    opacity="0.6"
  />
  <rect class="lake" y="362" width="1200" height="80"/>
  <path
    d="M620 378h110M780 392h150M560 402h80M820 372h60"
    stroke="#fff"
    stroke-width="2"
    opacity="0.3"
  />
  <path d="M0 420Q400 404 700 424T1200 376V470H0Z" fill="#3c4a30"/>
  <path d="M0 452Q500 436 800 448T1200 442V600H0Z" fill="#2a1d18"/>
  <path d="M0 520Q300 500 640 528T1200 515V600H0Z" fill="#37211a"/>
  <ellipse cx="840" cy="590" rx="400" ry="150" fill="url(#spring-heat)"/>
  <g fill="#000" opacity="0.25">
    for i, (x, y) in pebbles key i {
      <ellipse cx={x} cy={462 + y} rx={2 + i % 5} ry={1 + i % 3}/>
    }
  </g>
  <g fill="#fff" filter="url(#spring-haze)">
    for i, x in [620, 660, 820, 860, 900] key i {
      <ellipse class="steam" cx={x} cy="415" rx="15" ry="30" style.animation-delay="{i * -1300}ms"/>
    }
  </g>
}

view Farmhouse() {
  for x in [1010, 1072, 1134] {
    <g transform="translate({x} 416)">
      <path d="M-40 6Q-30-34 0-58 30-34 39 6Z" fill="#55693a"/>
      <path d="M-21 6V-24L0-46 21-24V6Z" fill="#31241d" stroke="#e9dfc8" stroke-width="2.5"/>
      <path d="M-7-22H7V-8H-7Z" fill="#ffcf70"/>
    </g>
  }
}

view Pit() {
  <path d="M786 447Q790 548 812 552H868Q890 548 894 449Z" fill="#150d0a"/>
  <path
    class="mound"
    d="M774 449Q840 412 906 451Q890 548 868 552H812Q790 548 774 449Z"
    fill="#4a2d20"
  />
  <g transform="translate(935 449) rotate(10)">
    <path d="M0-14V-92M-9-92H9" stroke="#b58a55" stroke-width="5" stroke-linecap="round"/>
    <path d="M-10-22H10V0Q0 10-10 0Z" fill="#8b9094"/>
  </g>
  <g class="pot">
    <path
      d="M-36-52H36L32 0H-32Z"
      fill="#1b1a1c"
      stroke="#b9bcc0"
      stroke-width="4"
      stroke-linejoin="round"
    />
    <path class="dough" d="M-32-40Q0-52 32-40L30-2H-30Z"/>
    <path d="M-42-53H42M-8-60H8" stroke="#d9dbde" stroke-width="6" stroke-linecap="round"/>
  </g>
}
