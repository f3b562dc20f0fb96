// The drawings along the road. They're only decoration, so screen readers skip them.

pub view Hills() {
  <svg class="hills" viewBox="0 0 1200 120" preserveAspectRatio="none" aria-hidden="true">
    <path class="far" d="M0 70Q120 10 260 48T520 40T800 52T1020 50T1200 56V120H0z"/>
    <path class="near" d="M0 92Q160 50 340 80T700 74T1000 80T1200 70V120H0z"/>
  </svg>
}

// `kind` picks one of four skylines.
pub view Hamlet(kind: Int) {
  <svg class="hamlet" viewBox="0 0 120 70" aria-hidden="true">
    match kind % 4 {
      1 => {
        <path class="trunk" d="M17 50h4v20h-4z"/>
        <circle class="leaves" cx="19" cy="42" r="15"/>
        <path class="wall" d="M40 70V28h10v-7h34v7h10v42z"/>
        <path class="roof" d="M40 38h54l5 10H35zM54 26h26v6H54zM76 53h11v17H76z"/>
        <path class="window" d="M46 53h24v11H46z"/>
      }
      2 => {
        <path class="leaves" d="M102 22l11 22h-5l9 20H87l9-20h-5z"/>
        <path class="trunk" d="M100 64h4v6h-4z"/>
        <path class="wall" d="M18 42h62v28H18zM43 16h12v14H43z"/>
        <path class="roof" d="M12 44l12-17h50l12 17zM40 17l9-11 9 11zM44 52h10v18H44z"/>
        <path class="window" d="M25 51h11v10H25zM62 51h11v10H62z"/>
      }
      3 => {
        <path class="wall" d="M78 24h20v46H78z"/>
        <path class="roof" d="M77 25a11 11 0 0 1 22 0zM24 70V42l8-16 18-9 18 9 8 16v28z"/>
        <path class="wall" d="M38 48h11v22H38zM51 48h11v22H51z"/>
        <path class="window" d="M45 30h10v9H45z"/>
        <circle class="leaves" cx="13" cy="62" r="9"/>
      }
      else => {
        <path class="leaves" d="M15 26l10 20h-4l8 18H1l8-18H5z"/>
        <path class="trunk" d="M13 64h4v6h-4z"/>
        <path class="wall" d="M34 42h36v28H34zM78 50h32v20H78z"/>
        <path class="roof" d="M29 44l23-24 23 24zM74 52l8-14h24l8 14zM56 53h9v17h-9z"/>
        <path class="window" d="M40 51h10v10H40zM88 56h12v8H88z"/>
      }
    }
  </svg>
}

pub view MainLibrary() {
  <svg class="hamlet" viewBox="0 0 120 70" aria-hidden="true">
    <path class="window" d="M30 36h60v30H30z"/>
    <path class="wall" d="M27 36h9v30h-9zM46 36h9v30h-9zM65 36h9v30h-9zM84 36h9v30h-9z"/>
    <path class="roof" d="M20 37l40-21 40 21zM21 65h78v5H21z"/>
  </svg>
}

pub view Washout() {
  <svg class="washout" viewBox="0 0 100 44" aria-hidden="true">
    <path fill="#5b9fc9" d="M22 8h52q-8 10 4 18t4 18H16q12-8 2-18t4-18z"/>
    <path fill="none" stroke="#d7ecf7" stroke-width="2" d="M28 37q5-4 10 0t10 0t10 0t10 0"/>
    <path fill="#5c4a38" d="M29 2h3v26h-3zM66 2h3v26h-3z"/>
    <path fill="#fff" d="M22 5h54v11H22z"/>
    <path fill="#d9532c" d="M28 5h8l-6 11h-8zM44 5h8l-6 11h-8zM60 5h8l-6 11h-8zM76 5v11h-6z"/>
  </svg>
}

pub view Van() {
  <svg viewBox="0 0 104 54" aria-hidden="true">
    <path fill="#fbf3df" stroke="#8a3020" d="M9 2h66q6 0 10 6l12 18v8H2V9q0-7 7-7z"/>
    <path fill="#c4472f" d="M1.5 27H97q5 1 5 7v10H1.5z"/>
    <path fill="#9cc9de" d="M70 8h6q3 0 5 3l8 12H70z"/>
    <path fill="#4b382a" d="M9 7h54v17H9z"/>
    <path fill="#e9b949" d="M12 11h5v13h-5zM35 10h4v14h-4zM52 13h4v11h-4z"/>
    <path fill="#6fae8b" d="M18 13h4v11h-4zM40 12h6v12h-6z"/>
    <path fill="#e58b76" d="M23 10h5v14h-5zM47 10h4v14h-4z"/>
    <path fill="#9cc9de" d="M29 12h5v12h-5zM57 11h4v13h-4z"/>
    <path fill="#ffe9a3" d="M97 31h5v5h-5z"/>
    for x in [22, 80] {
      <circle cx="{x}" cy="44" r="9" fill="#2b2925"/>
      <circle cx="{x}" cy="44" r="4" fill="#e8e0cf"/>
    }
  </svg>
}
