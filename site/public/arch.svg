<svg xmlns="http://www.w3.org/2000/svg" viewBox="0 0 200 360">
  <g fill="none" stroke="#8f9cf0" stroke-opacity="0.09" stroke-width="2">
    <path fill="#8f9cf0" fill-opacity="0.04" d="M30 360V150Q30 60 100 20Q170 60 170 150V360"/>
    <path d="M30 190Q30 140 65 118Q100 140 100 190Q100 140 135 118Q170 140 170 190M100 190V360"/>
    <circle cx="100" cy="88" r="24"/>
  </g>
</svg>
