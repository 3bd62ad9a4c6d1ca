// The ringer who keeps missing his entrance.

const excuses: List<Text> = [
  "Wilfred was only resting his eyes.",
  "Wilfred thought that there was a repeat.",
  "Wilfred was counting rests, and then sheep.",
  "Wilfred says that he rang it very, very softly.",
  "Wilfred was waiting for a nod.",
  "Wilfred had turned two pages at once.",
  "Wilfred was thinking about the biscuits.",
  "Wilfred promises to be there on the night.",
]

// Rounds are numbered from 1.
pub fn excuse(round_number: Int) -> Text { excuses[(round_number - 1) % excuses.size] }

// He's asleep, with his chin on the table.
pub view Wilfred() {
  <svg class="wilfred" viewBox="-40 -66 80 100" role="img" aria-label="Wilfred, asleep">
    <g transform="rotate(12)">
      <path class="hair" d="M-22-14C-36-14-36 8-24 8ZM22-14C36-14 36 8 24 8Z"/>
      <circle class="skin" cx="-26" cy="7" r="5"/>
      <circle class="skin" cx="26" cy="7" r="5"/>
      <ellipse class="skin" cy="3" rx="25" ry="30"/>
      <path class="brows" d="M-18-11Q-11-15-5-12M18-11Q11-15 5-12"/>
      <circle class="line" cx="-11" cy="1" r="8.5"/>
      <circle class="line" cx="11" cy="1" r="8.5"/>
      <path class="line" d="M-2.5 0H2.5M-15 1Q-11 5-7 1M15 1Q11 5 7 1"/>
      <ellipse cy="25" rx="3.5" ry="4" fill="#7a3530"/>
      <path
        class="hair"
        d="M0 14C-8 10-14 18-20 19C-14 25-4 23 0 19C4 23 14 25 20 19C14 18 8 10 0 14Z"
      />
      <ellipse cy="11" rx="5" ry="5" fill="#e09a80"/>
    </g>
    <text class="snore" x="12" y="-34" font-size="14">"z"</text>
    <text class="snore" x="21" y="-45" font-size="19">"z"</text>
  </svg>
}
