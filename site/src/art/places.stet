// A drawing for each stop, which stands just behind the origin.
pub view Places() {
  <defs>
    <ellipse id="shade" cy="-8" rx="44" ry="7" fill="#24412f" opacity=".2"/>
    <path id="bell" d="M-7 6q3-2 3-7a4 4.5 0 0 1 8 0q0 5 3 7z" fill="#f0b93f"/>
    <g id="belfry"><path d="M-9 9v-10a9 9 0 0 1 18 0v10z" fill="#3a3340"/><use href="#bell"/></g>
    <g id="apple-tree">
      <path d="M-2.5 0l1-16h3l1 16z" fill="#70533a"/>
      <circle cy="-26" r="16" fill="#5d8a50"/><circle cx="-4" cy="-30" r="10" fill="#77a05c"/>
      <path
        d="M-8-24h0M2-33h0M8-22h0M-1-17h0"
        stroke="#c8452f"
        stroke-width="5"
        stroke-linecap="round"
      />
    </g>

    <g id="place-ditch">
      <path d="M-52 4q20-18 58-14t50 12q-20 14-56 13t-52-11z" fill="#9b8a5e"/>
      <path
        d="M-44 0l-4-20m8 20l1-25m4 23l5-17"
        stroke="#5d8a50"
        stroke-width="2"
        stroke-linecap="round"
      />
      <path d="M-48-20l-1-6M-39-25v-6" stroke="#70533a" stroke-width="4" stroke-linecap="round"/>
      <g transform="translate(36 -2) rotate(14)">
        <path d="M-8 0v-16l4-6v-5h8v5l4 6v16z" fill="#c5ccd0"/>
        <path d="M-8-15h16M-6-27h12" stroke="#76808a" stroke-width="2"/>
      </g>
    </g>
    <g id="place-inn">
      <use href="#shade"/>
      <path d="M-34-9v-38h68v38z" fill="#f6ead0"/>
      <path
        d="M-34-29h68M-33-9v-38M33-9v-38M-11-29v-18l-22 18M11-29v-18l22 18"
        fill="none"
        stroke="#70533a"
        stroke-width="2.2"
      />
      <path d="M-40-45l12-23h56l12 23zM14-66v-11h8v11z" fill="#b5533c"/>
      <path d="M-26-15v-9h11v9zM15-15v-9h11v9zM-5-33v-9h10v9z" fill="#f0b93f"/>
      <path d="M-6-9v-11a6 6 0 0 1 12 0v11z" fill="#70533a"/>
    </g>
    <g id="place-forge">
      <use href="#shade"/>
      <path d="M-32-9v-30h64v30zM14-40l2-30h11l2 30z" fill="#a39b90"/>
      <path d="M-38-37l12-19h38l26 19z" fill="#565766"/>
      <path d="M-25-9v-14a11 11 0 0 1 22 0v14z" fill="#3a3340"/>
      <path d="M-22-9q0-8 5-13q1 5 4 4q1-3 3-4q4 6 4 13z" fill="#f08a34"/>
      <path d="M11-20v-9h12v9z" fill="#f0b93f"/>
      <g fill="#f8f4ea" opacity=".65">
        <circle cx="24" cy="-77" r="4"/><circle cx="31" cy="-84" r="5.5"/>
      </g>
    </g>
    <g id="place-orchard">
      <use href="#apple-tree" x="-46" y="-18"/><use href="#apple-tree" x="26" y="-24"/>
      <use href="#apple-tree" x="-72" y="8"/>
      <use href="#apple-tree" x="52" y="-10"/>
      <use href="#apple-tree" x="-34" y="8"/>
    </g>
    <g id="place-pasture">
      <path
        d="M-52-8q-8-30 44-32t58 22"
        fill="none"
        stroke="#8f8a82"
        stroke-width="8"
        stroke-linecap="round"
      />
      <path
        d="M-52-10q-8-30 44-32t58 22"
        fill="none"
        stroke="#c9c3b4"
        stroke-width="5"
        stroke-dasharray="8 2"
      />
      <path d="M-20-24v-20h32v20z" fill="#9a7650"/><path d="M-25-42l21-19 21 19z" fill="#c9a04c"/>
      <path d="M-9-24v-13h10v13z" fill="#3a3340"/>
    </g>
    <g id="place-mill">
      <use href="#shade"/>
      <path d="M-24-9v-42l27-22 27 22v42z" fill="#eadcbc"/>
      <path
        d="M-29-48l32-26 32 26"
        fill="none"
        stroke="#8a4a38"
        stroke-width="8"
        stroke-linejoin="round"
      />
      <path d="M-2-44v-10h10v10zM14-24v-10h9v10z" fill="#f0b93f"/>
      <path d="M-6-9v-19h13v19z" fill="#70533a"/>
      <g transform="translate(-35 -24)" fill="none" stroke="#70533a">
        <circle r="17" stroke-width="4"/>
        <path d="M-22 0h44M0-22v44M-16-16l32 32M16-16l-32 32" stroke-width="2.5"/>
      </g>
    </g>
    <g id="place-quarry">
      <path d="M-54-6l8-30 20-4 6-18 36-2 10 20 16 4 8 30z" fill="#aaa498"/>
      <path d="M-34-6v-22h20v-18h26v22h20v18z" fill="#ddd6c4"/>
      <path d="M-34-17h66M-14-28v22M-14-34h26M12-24v18" stroke="#aaa498" stroke-width="1.5"/>
      <path
        d="M-44-6v-62l30 6m-30 12l16-15m12 3v10"
        fill="none"
        stroke="#70533a"
        stroke-width="2.5"
      />
    </g>
    <g id="place-school">
      <use href="#shade"/>
      <path d="M-32-9v-28h64v28z" fill="#c56a4c"/><path d="M-37-35l10-17h54l10 17z" fill="#565766"/>
      <path d="M-12-48v-27h24v27z" fill="#f6ead0"/><path d="M-16-74l16-14 16 14z" fill="#565766"/>
      <use href="#belfry" y="-61"/>
      <path d="M-25-17v-12h10v12zM15-17v-12h10v12z" fill="#f0b93f"/>
      <path d="M-6-9v-19h12v19z" fill="#f6ead0"/>
    </g>
    <g id="place-hermitage">
      <path d="M-32-8q0-36 23-38q23 2 23 38z" fill="#8a857e"/>
      <path d="M-28-24h12m6-12h12m2 16h8" stroke="#bcb6a8" stroke-width="2"/>
      <path d="M-16-8v-10a7 7 0 0 1 14 0v10z" fill="#3a3340"/>
      <path
        d="M19-8v-50M43-8v-50M14-55l17-12 17 12M19-54h24"
        fill="none"
        stroke="#5b422f"
        stroke-width="3.5"
      />
      <use href="#bell" transform="translate(31 -46) scale(1.3)"/>
    </g>
    <g id="place-tower">
      <use href="#shade" transform="scale(.7 1)"/>
      <path d="M-20-8l3-66h-5v-18h8v6h9v-6h10v6h9v-6h8v18h-5l3 66z" fill="#cfc7b6"/>
      <path d="M10-8v-66h7l3 66z" fill="#aaa498"/><use href="#belfry" y="-62"/>
      <path d="M-7-8v-13a7 7 0 0 1 14 0v13z" fill="#70533a"/>
      <path d="M0-92v-20" stroke="#3a3340" stroke-width="1.5"/>
      <path d="M0-112l20 5-20 6z" fill="#c8452f"/>
    </g>
    <g id="place-abbey">
      <use href="#shade" transform="translate(6 0) scale(1.2 1)"/>
      <path d="M-12-9v-32h64v32z" fill="#e6dcc6"/><path d="M-12-39v-19h58l10 19z" fill="#6b5a7a"/>
      <path d="M-38-9v-72h28v72z" fill="#f6ead0"/><path d="M-42-80l18-34 18 34z" fill="#6b5a7a"/>
      <use href="#belfry" x="-24" y="-64"/><path d="M-31-9v-14a7 7 0 0 1 14 0v14z" fill="#70533a"/>
      <path d="M2-17v-12l4-5 4 5v12zM18-17v-12l4-5 4 5v12zM34-17v-12l4-5 4 5v12z" fill="#f0b93f"/>
    </g>
    <g id="place-chapel">
      <ellipse
        cx="10"
        cy="-4"
        rx="62"
        ry="17"
        fill="none"
        stroke="#d3e8e6"
        stroke-width="2"
        opacity=".6"
      />
      <g transform="translate(14 0) rotate(6)">
        <path d="M6-8v-18h38v14z" fill="#b9bfae"/><path d="M6-24v-16h34l9 16z" fill="#47705a"/>
        <path d="M-18-4v-62h26v60z" fill="#d6d8c6"/><path d="M-22-65l17-24 17 24z" fill="#47705a"/>
        <use href="#belfry" x="-5" y="-50"/>
      </g>
      <ellipse rx="32" ry="10" fill="#b7c987"/>
    </g>
  </defs>
}
