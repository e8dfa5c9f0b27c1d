// The actors and the props. An actor is drawn round the middle of their face, and is 100 tall from
// there to the ground. A prop is drawn round its own middle.
import ./script { Actor, Prop }

table coat(actor: Actor) -> Literal {
  :nora  => "#1f7a72"
  :pip   => "#f2b91e"
  :elias => "#27395e"
  :voss  => "#4d4a52"
}

pub view Figure(actor: Actor) {
  if actor == :nora {
    <path fill="#8a3b1e" d="M-13 0a13 15 0 0 1 26 0q4 16-1 24h-24q-5-8-1-24z"/>
  }
  <path fill="#2a2730" d="M-11 66h9v34h-11zM2 66h9l2 34H2z"/>
  <path fill={coat(actor)} d="M-19 28q0-13 19-14q19 1 19 14l2 32h-5v12h-32V60h-5z"/>
  <path fill="#000" opacity="0.18" d="M-14 32h1l-2 28h-1zM13 32h1l2 28h-1zM-.4 20h.8v52h-.8z"/>
  <path fill="#d39c78" d="M-4 8h8v7l-4 5-4-5z"/>
  <ellipse fill="#eebd98" rx="10" ry="12"/>
  <circle fill="#2a2730" cx="-4" r="1"/>
  <circle fill="#2a2730" cx="4" r="1"/>
  <path
    fill="none"
    stroke="#a8604a"
    stroke-width="0.7"
    stroke-linecap="round"
    d="M.4 1l.9 3H0M-2.6 7q2.6 1.6 5.2 0"
  />
  <Features actor={actor}/>
}

view Features(actor: Actor) {
  match actor {
    :nora => {
      <path fill="#8a3b1e" d="M-11 1q-1-15 11-14q12-1 11 14q-3-5-8-9q-5 6-14 9z"/>
      <path fill="#c4473a" d="M-8 13q8 5 16 0l1 5-3 2 1 14H2L1 21q-6 0-10-3z"/>
    }
    :pip => {
      <path fill="#c4473a" d="M-11-4a11 12 0 0 1 22 0z"/>
      <path fill="#f4ead6" d="M-11.5-7h23v4h-23zM-3-17a3 3 0 1 1 0 .1z"/>
    }
    :elias => {
      <path
        fill="#ecebe6"
        d="M-10 0q2 6 10 4.5q8 1.5 10-4.5q3 17-10 21q-13-4-10-21zM-7-3.5h5v1.3h-5zM2-3.5h5v1.3H2z"
      />
      <path fill="#1b2742" d="M-10-6l-3-7q13-6 26 0l-3 7l2 2q-12-2-24 0z"/>
      <circle fill="#e5b94a" cy="-10.5" r="1.6"/>
    }
    :voss => {
      <path
        fill="#1d1b21"
        d="M-10-7a10 12 0 0 1 20 0h5v2.5h-30V-7zM-5 6.5q5-4 10 0zM0 20l2 2-.5 12h-3L-2 22z"
      />
      <path
        fill="none"
        stroke="#1d1b21"
        stroke-width="0.6"
        d="M-1 0a3 3 0 1 0 0 .1M1 0a3 3 0 1 1 0 .1M-1 0h2"
      />
    }
  }
}

pub view Property(prop: Prop) {
  match prop {
    :kite => {
      <path fill="none" stroke="#fff" stroke-width="2" d="M-20 52q-30 40-70 24t-70 44"/>
      <path fill="#c4473a" d="M20-76l38 66-78 62-18-96z"/>
      <path fill="#f2b91e" d="M20-76L5-28l53 18zM5-28l-25 80-18-96z"/>
    }
    :bowl => {
      <path
        fill="none"
        stroke="#fff"
        stroke-width="4"
        opacity="0.4"
        d="M-24-16q-14-18 0-32t0-32M22-16q-14-18 0-32t0-32"
      />
      <path fill="#e8dcc0" d="M-84 6a84 20 0 0 1 168 0q-8 70-84 70t-84-70z"/>
      <ellipse fill="#c9642c" cy="7" rx="74" ry="14"/>
    }
    :letter => <g transform="rotate(-7)">
      <path fill="#f6efdd" d="M-66-84H66V84H-66z"/>
      <path
        stroke="#5b5750"
        stroke-width="4"
        d="M-30-60h60M-48-30h96M-48-14h96M-48 2h80M-48 18h90M-48 56h40"
      />
      <circle fill="#b2332a" cx="34" cy="54" r="15"/>
    </g>
    :book => {
      <path fill="#4a2420" d="M-122-58h244V76h-244z"/>
      <path fill="#f0e4c6" d="M0-56q-50-20-114-10V66q64-10 114 6q50-16 114-6V-66q-64-10-114 10z"/>
      <path
        stroke="#7a6a58"
        stroke-width="3"
        d="M0-56V72M-98-36h80M-98-14h70M-98 8h80M-98 30h56M18-36h80M18-14h44"
      />
    }
    :door_key => <path
      fill="none"
      stroke="#3a2a1c"
      stroke-width="13"
      transform="rotate(-16)"
      d="M-40 0a28 28 0 1 0 0 .1H96M64 0v32M89 0v24"
    />
  }
}
