// The clapper and the villagers, each standing on the origin.
pub view People() {
  <defs>
    <g id="clapper">
      <g stroke="#fff6dc" stroke-width="4" paint-order="stroke" fill="#3b3d4d">
        <path
          fill-rule="evenodd"
          d="M-3-38a7 7 0 1 1 6 0l2 12a12 12 0 0 1-1 22l1 4h-10l1-4a12 12 0 0 1-1-22zM0-47a3 3 0 1 0 .01 0z"
        />
      </g>
      <path
        d="M-9-19q2-4 6-5"
        fill="none"
        stroke="#868aa0"
        stroke-width="1.5"
        stroke-linecap="round"
      />
      <circle cx="-4" cy="-15" r="3" fill="#fff"/><circle cx="4" cy="-15" r="3" fill="#fff"/>
      <circle cx="-3.4" cy="-15.8" r="1.4" fill="#22232e"/>
      <circle cx="4.6" cy="-15.8" r="1.4" fill="#22232e"/>
    </g>

    <g id="body">
      <ellipse rx="9" ry="2.5" fill="#24412f" opacity=".25"/>
      <path d="M-3 0v-6M3 0v-6" stroke="#3a3340" stroke-width="2.5"/>
      <path d="M-8-4q0-16 8-17q8 1 8 17z"/>
      <circle cy="-25" r="6" fill="currentColor"/>
      <path d="M-2.2-25h0M2.2-25h0" stroke="#3a3340" stroke-width="1.4" stroke-linecap="round"/>
    </g>
    <g id="person-wren">
      <use href="#body" fill="#d98a2b" color="#f2c9a0"/>
      <path d="M-6-25l-3 7-1-6q1-9 10-9t10 9l-1 6-3-7q-3-1-6-4q-3 3-6 4z" fill="#a8452a"/>
    </g>
    <g id="person-marta">
      <use href="#body" fill="#b5433c" color="#c98f62"/>
      <path
        d="M-4-4v-12h8v12zM-5-29v-3a4 4 0 0 1 1-7a5 5 0 0 1 8 0a4 4 0 0 1 1 7v3z"
        fill="#fffaf0"
      />
    </g>
    <g id="person-bram">
      <use href="#body" fill="#4a4654" color="#a9704a"/>
      <path d="M-6-24q6 3 12 0q0 8-6 8t-6-8z" fill="#2b2530"/>
      <path d="M-4-4v-10h8v10zM10-8v-14h2v14z" fill="#9a7650"/>
      <path d="M7-26h8v5h-8z" fill="#565766"/>
    </g>
    <g id="person-osk">
      <use href="#body" fill="#2f6690" color="#eab890"/>
      <path d="M-9-27l4-3q5-7 10 0l4 3z" fill="#f0b93f"/>
      <path d="M10 0v-24l-2-3v-10h6v10l-2 3v24z" fill="#9a7650"/>
    </g>
    <g id="person-tam">
      <use href="#body" fill="#3f6b4a" color="#f2c9a0"/>
      <path d="M-7-28q2-7 14-2l1 2z" fill="#70533a"/>
      <path d="M11 0v-31a3.5 3.5 0 1 1 6 2" fill="none" stroke="#70533a" stroke-width="1.8"/>
    </g>
    <g id="person-hob">
      <use href="#body" fill="#8d6e4e" color="#eab890"/>
      <path d="M-6-28q2-9 15-3l-3 3zM5-2q-2-10 3-13l-1-3h6l-1 3q5 3 3 13z" fill="#fffaf0"/>
    </g>
    <g id="person-quill">
      <use href="#body" fill="#7a4b8c" color="#8f5c3c"/>
      <path d="M-6.5-26q0-5 4-6a3.5 3.5 0 1 1 5 0q4 1 4 6q-6-5-13 0z" fill="#2b2530"/>
      <path d="M2-16h9v8h-9z" fill="#f6ead0"/>
    </g>
    <g id="person-ives">
      <use href="#body" fill="#6d5a45" color="#eab890"/>
      <path d="M-6-24q6 3 12 0q0 10-6 19q-6-9-6-19z" fill="#fffaf0"/>
    </g>
    <g id="person-pike">
      <use href="#body" fill="#a5322e" color="#d9a273"/>
      <path d="M11 0v-34" stroke="#70533a" stroke-width="1.8"/>
      <path d="M-9-27l3-2q6-10 12 0l3 2zM8-33l3-9 3 9z" fill="#69727e"/>
    </g>
    <g id="person-agnes">
      <path d="M-9-15q-1-19 9-19t9 19z" fill="#2b2530"/>
      <use href="#body" fill="#2b2530" color="#f2c9a0"/>
      <path d="M-5.5-28q5.5-6 11 0zM-5-19q5 2 10 0q-1 5-5 5t-5-5z" fill="#fffaf0"/>
    </g>
  </defs>
}
