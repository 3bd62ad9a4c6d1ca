// The drawing of a bell in a ringer's gloved hand.
import ./bell { Bell, highest_pitch, lowest_pitch }

// A low bell is a large one.
fn scale_of(bell: Bell) -> F64 {
  1.15 - 0.6 * F64(bell.pitch - lowest_pitch) / F64(highest_pitch - lowest_pitch)
}

pub view Handbell(bell: Bell, is_ringing: Bool) {
  <svg class="handbell" class.ringing={is_ringing} viewBox="-62 -108 124 188" aria-hidden="true">
    <g class="arm">
      <g transform="scale({scale_of(bell)})">
        if is_ringing {
          for _ in 0..3 { <ellipse class="ripple" cy="-80" rx="48" ry="11"/> }
        }
        <Casting/>
      </g>
      <Hand/>
    </g>
  </svg>
}

// A handbell is held with its mouth up. Its crown is at the origin.
view Casting() {
  <path
    fill="url(#bronze)"
    d="M-48-80C-36-66-31-48-29-26C-28-8-18 0 0 0C18 0 28-8 29-26C31-48 36-66 48-80Z"
  />
  <path class="groove" d="M-39-66Q0-51 39-66M-29-24Q0-15 29-24M-28-19Q0-10 28-19"/>
  <ellipse cy="-80" rx="48" ry="11" fill="url(#mouth)" stroke="#ffe7ab" stroke-width="2.5"/>
  <circle class="clapper" cy="-77" r="6"/>
}

view Hand() {
  <rect class="leather" x="-7" y="0" width="14" height="30" rx="3"/>
  <ellipse class="leather" cy="2" rx="19" ry="4.5"/>
  <path class="sleeve" d="M-14 52H18L23 110H-19Z"/>
  <path class="glove" d="M-11 38H15L17 54H-13Z"/>
  <rect class="glove" x="-16" y="11" width="33" height="32" rx="11"/>
  <path class="fingers" d="M-15 20H3M-16 27H4M-15 34H3"/>
  <rect class="glove" x="4" y="6" width="11" height="22" rx="5.5" transform="rotate(-14 9 26)"/>
}

// The gradients that every bell shares. The page draws this once.
pub view Metals() {
  <svg class="metals" aria-hidden="true">
    <linearGradient id="bronze">
      <stop offset="0.1" stop-color="#7a4a14"/>
      <stop offset="0.3" stop-color="#e8b04f"/>
      <stop offset="0.4" stop-color="#fff2c4"/>
      <stop offset="0.52" stop-color="#e2a53f"/>
      <stop offset="0.72" stop-color="#93591a"/>
      <stop offset="0.9" stop-color="#d39a42"/>
    </linearGradient>
    <linearGradient id="mouth">
      <stop offset="0" stop-color="#3a2108"/>
      <stop offset="0.7" stop-color="#8d5a1c"/>
      <stop offset="1" stop-color="#5a350e"/>
    </linearGradient>
  </svg>
}
