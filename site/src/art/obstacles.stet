// What's in the way on each road that has an obstacle.
pub view Obstacles() {
  <defs>
    <g id="goose">
      <path d="M-1 0v-4M2 0v-4M8-17h4" stroke="#e07b24" stroke-width="2" stroke-linecap="round"/>
      <path
        d="M-10-11q8 2 13 0v-6a3 3 0 1 1 5 2q3 12-7 12q-8 0-11-8z"
        fill="#fffdf6"
        stroke="#8f8a82"
        stroke-width=".7"
      />
    </g>
    <g id="sheep">
      <path d="M-5 0v-5M5 0v-5" stroke="#3a3340" stroke-width="2"/>
      <ellipse cy="-9" rx="10" ry="7" fill="#fffdf6" stroke="#8f8a82" stroke-width=".7"/>
      <ellipse cx="10" cy="-11" rx="4" ry="3.2" fill="#3a3340"/>
    </g>
    <g id="obstacle-goose_lane">
      <use href="#goose" x="-44" y="-2"/>
      <use href="#goose" x="-18" y="-4"/>
      <use href="#goose" x="-32" y="12"/>
      <use href="#goose" x="30" y="2"/><use href="#goose" x="44" y="14"/>
    </g>
    <g id="obstacle-drove">
      <use href="#sheep" x="-6" y="-26"/>
      <use href="#sheep" x="16" y="-20"/>
      <use href="#sheep" x="-14" y="-10"/>
      <use href="#sheep" x="8" y="-6"/>
      <use href="#sheep" x="-8" y="8"/>
      <use href="#sheep" x="14" y="10"/>
    </g>
    <g id="obstacle-ferry">
      <path d="M-28 6v-20m0 5q6 8 14 5" fill="none" stroke="#5b422f" stroke-width="2.5"/>
      <path d="M-18-6q20 5 42-1q-3 14-14 14h-18q-8-2-10-13z" fill="#8a5a38"/>
    </g>
    <path
      id="obstacle-school_path"
      d="M-20 8v-24M20 8v-24M-20-10h40M-20 3h40M-10 6v-20M0 6v-20M10 6v-20"
      stroke="#fffaf0"
      stroke-width="3.5"
      stroke-linecap="round"
    />
    <g id="obstacle-cliff_path">
      <path d="M-22 8l4-24 16-8 18 10 6 26z" fill="#9b968f"/>
      <path
        d="M-30-30l40 6M-31-22l40 6M-23-29l-1 8M-14-28l-1 8M-5-26l-1 8M4-25l-1 8"
        stroke="#70533a"
        stroke-width="2"
      />
    </g>
    <g id="obstacle-tower_track" fill="none">
      <path d="M-16 2v-18M18 16v-18" stroke="#5b422f" stroke-width="4"/>
      <path d="M-22-15l46 18" stroke="#fffaf0" stroke-width="5"/>
      <path d="M-22-15l46 18" stroke="#c8452f" stroke-width="5" stroke-dasharray="7"/>
    </g>
    <g id="obstacle-abbey_steps">
      <path d="M-22 10v-26l22-12 22 12v26z" fill="#ddd6c4"/>
      <path d="M-11 10v-17a11 11 0 0 1 22 0v17z" fill="#70533a"/>
      <path d="M0-18v28M-14 0h28" stroke="#3a3340" stroke-width="2"/>
    </g>
    <g id="obstacle-causeway">
      <ellipse cx="12" cy="10" rx="30" ry="28" fill="#74aab8"/>
      <path
        d="M-12 0q5-6 10 0t10 0t10 0M2 18q5-6 10 0t10 0t10 0"
        fill="none"
        stroke="#e9f4f1"
        stroke-width="2"
        stroke-linecap="round"
      />
    </g>
  </defs>
}
