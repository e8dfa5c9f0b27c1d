// What the camera sees from each setup, in a frame that's 480 wide and 240 high. The colors that
// depend on the light are CSS variables, which frame.css sets.
import ./hours { crew_call, sunset }
import ./script { Setup }

const horizon = 138

pub view Scenery(setup: Setup, time: Int) {
  match setup {
    :sea => <Sea time={time}/>
    :tower => <Tower time={time}/>
    :window => <KitchenWindow/>
    :stove => <Stove/>
  }
}

view Sea(time: Int) {
  // The sun stays high for most of the day, and has just gone under at sunset.
  progress = F64(time - crew_call) / F64(sunset - crew_call)
  sun_x = 110.0 + 220.0 * progress
  sun_y = 32.0 + 40.0 * progress + 84.0 * progress.pow(8.0)

  <g class="sun" style.translate="{sun_x}px {sun_y}px">
    <circle r="52" opacity="0.12"/><circle r="32" opacity="0.22"/><circle r="17"/>
  </g>
  <Clouds time={time}/>
  <path class="far" d="M380 139q22-15 44-9t56-6v15z"/>
  <rect class="water" y={horizon} width="480" height="102"/>
  <g class="sun" style.translate="{sun_x}px 0">
    <path
      opacity="0.55"
      d="M-22 143h44v2h-44zm8 7h34v2h-34zm-16 8h50v2h-50zm18 9h42v2h-42zm-14 10h30v2h-30z"
    />
  </g>
  <path class="land" d="M0 176q90-16 180 8t170 10q30 4 44 46H0z"/>
  <path class="near" d="M0 214q110-20 230 8t150 18H0z"/>
  <path class="gulls" d="M60 78q6-6 11 0q5-6 11 0M92 64q4-4 8 0q4-4 8 0"/>
}

view Tower(time: Int) {
  <Clouds time={time}/>
  <path class="far" d="M0 150q80-34 170-12t310-16v70H0z"/>
  <path class="land" d="M0 180q160-34 480-14v74H0z"/>
  <path class="wall" d="M322 174l9-118h32l9 118zM372 174v-36h66v36z"/>
  <path fill="#c4473a" d="M328.5 88h37l1.5 22h-40zM325 132h44l1.5 21h-47zM330 36l17-16 17 16z"/>
  <path fill="#000" opacity="0.14" d="M354 56h9l9 118h-14z"/>
  <path fill="#ffe9a8" d="M334 36h26v16h-26z"/>
  <path
    fill="#2e3644"
    d="M325 52h44v5h-44zM346 36h2v16h-2zM368 139l10-19h54l12 19zM341 174v-13a6 6 0 0 1 12 0v13zM386 148h11v11h-11zM414 148h11v11h-11z"
  />
  <path fill="#d9c49a" opacity="0.75" d="M341 174q-70 14-190 66h130q20-46 72-66z"/>
  <path class="fence" d="M14 212v-30M48 207v-28M80 202v-25M110 198v-23M0 193l116-12M0 204l116-14"/>
}

view Clouds(time: Int) {
  drift = (time - crew_call) / 2

  <g class="clouds" style.translate="{drift}px 0">
    for i, (x, y) in [(-250, 40), (-120, 84), (10, 46), (190, 92), (300, 42)] key i {
      <path
        transform="translate({x} {y})"
        d="M0 0a12 12 0 0 1 15-12a19 19 0 0 1 35-4a15 15 0 0 1 24 16z"
      />
    }
  </g>
  <path
    class="overcast"
    d="M0 0h480v66a40 26 0 0 1-70 10a56 30 0 0 1-100 2a50 30 0 0 1-92-2a60 32 0 0 1-108 2a64 32 0 0 1-110-8z"
  />
}

view KitchenWindow() {
  <Room/>
  <path fill="#4a3226" d="M284 30h132v104H284z"/>
  <path
    fill="#1e2c52"
    d="M290 36h57v43h-57zM353 36h57v43h-57zM290 85h57v43h-57zM353 85h57v43h-57z"
  />
  <path fill="#ffe9a8" opacity="0.3" d="M290 48l120 12v32L290 54z"/>
  <path fill="#9b4038" d="M272 24h26q2 70-12 118h-14zM428 24h-26q-2 70 12 118h14z"/>
  <path fill="#5a3a26" d="M30 158h150v8H30zM40 166h8v52h-8zM162 166h8v52h-8z"/>
  <path fill="#e8dcc0" d="M56 148h26q-2 10-13 10t-13-10zM126 148h26q-2 10-13 10t-13-10z"/>
  <Lantern x={104}/>
}

view Stove() {
  <Room/>
  <path
    fill="#2a2427"
    d="M44 126h92v78H44zM38 120h104v8H38zM104 0h16v122h-16zM48 204h9v10h-9zM123 204h9v10h-9z"
  />
  <path fill="#ff8a3c" d="M62 152h56v30H62z"/>
  <path fill="#ffd36b" d="M68 182q4-20 12-12q6-22 14-4q12-10 18 16z"/>
  <path fill="#b9773f" d="M56 120q-2-22 16-22t16 12l10-8-8 18z"/>
  <path fill="#5a3a26" d="M330 84h124v6H330zM330 132h124v6H330z"/>
  <path fill="#3f5f66" d="M338 56h10v28h-10zM362 60h9v24h-9zM412 110h24v22h-24z"/>
  <path
    fill="#e8dcc0"
    d="M350 52h10v32h-10zM404 68a16 16 0 1 1 0 .1zM344 114h16v18h-16zM370 118h14v14h-14z"
  />
  <Lantern x={290}/>
}

view Room() {
  <rect fill="#8a6650" width="480" height="240"/>
  <path fill="#6b4c3c" d="M0 146h480v50H0z"/>
  <path fill="#3f2b24" d="M0 196h480v44H0zM0 0h480v10H0z"/>
}

view Lantern(x: Int) {
  <g transform="translate({x} 52)" fill="#ffd98a">
    <circle r="105" opacity="0.1"/><circle r="62" opacity="0.13"/><circle r="30" opacity="0.2"/>
    <circle r="8" fill="#fff3cf"/>
    <path fill="#2a2427" d="M-1-52h2v36l17 14h-36l17-14z"/>
  </g>
}
