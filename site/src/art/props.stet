// What villagers bring along on their errands. The origin is where the villager stands.
import ../rules/villagers { Signal }

pub view Prop(signal: Signal) {
  match signal {
    :wren_dinner => for i in 1..=4 { <use href="#goose" x={14 + 15 * i} y={30 - 9 * i}/> }
    :wren_flood => <use href="#obstacle-goose_lane" transform="translate(46 2) scale(.8)"/>
    :tam_wolf => <use href="#obstacle-drove" x="32" y="-40"/>
    :marta_wedding => <WeddingTable/>
    :bram_fire => <Bucket/>
    :osk_wedding => <WeddingFerry/>
    :osk_flood => <Ark/>
    :hob_fire => <FlourSacks/>
    :pike_fire => <FireCart/>
    :quill_fire => <Pupils/>
    :quill_storm => <Kite/>
    else => {}
  }
}

view WeddingTable() {
  <path d="M-54 26v8M-16 26v8" stroke="#70533a" stroke-width="3"/>
  <path d="M-58 14h46l3 13h-52z" fill="#fffaf0" stroke="#a8925f"/>
  <path d="M-44 16v-7h3v-6h3v-5h6v5h3v6h3v7z" fill="#f7a8c4" stroke="#b5433c" stroke-width=".7"/>
}

view Bucket() {
  <path d="M-27 12a6 7 0 0 1 12 0" fill="none" stroke="#3a3340"/>
  <path d="M-28 12h14l-2 11h-10z" fill="#69727e"/>
}

view WeddingFerry() {
  <path d="M-22-5q20 5 44-1q-3 12-14 12h-20q-8-2-10-11z" fill="#8a5a38"/>
  <path d="M-17-4v-26" stroke="#5b422f" stroke-width="2"/>
  <path
    d="M-17-29q-6-5-9 0t-9 0M-17-23q-5-3-8 1t-8 2"
    fill="none"
    stroke="#f7a8c4"
    stroke-width="3"
  />
}

view Ark() {
  <path
    d="M42 26q-4-10-3-20M54 28v-22M66 28v-22M78 26q4-10 3-20"
    fill="none"
    stroke="#5b422f"
    stroke-width="2.5"
  />
  <path d="M34 18h52q-4 14-16 14h-20q-12 0-16-14z" fill="#9a7650"/>
}

view FlourSacks() {
  <g fill="#fffaf0" stroke="#a8925f">
    for i in 0..3 {
      <path d="M{12 * i - 50} -6q-2-10 3-13l-1-3h8l-1 3q5 3 3 13z"/>
    }
  </g>
}

view FireCart() {
  <path d="M62 26h36v14h-36z" fill="#c8452f"/>
  <path
    d="M58 24l42-9M59 19l40-9M68 22l-1-5M79 20l-1-5M90 17l-1-5"
    stroke="#70533a"
    stroke-width="1.6"
  />
  <g fill="#f0b93f" stroke="#3a3340" stroke-width="2">
    <circle cx="69" cy="42" r="5"/><circle cx="91" cy="42" r="5"/>
  </g>
}

view Pupils() {
  for i in 0..6 {
    <use
      href="#body"
      transform="translate({-18 - 19 * (i / 2) - 7 * (i % 2)} {-8 - 10 * (i / 2) + 4 * (i % 2)}) scale(.55)"
      fill="#2f6690"
      color={if i % 3 == 0 { "#a9704a" } else { "#eab890" }}
    />
  }
}

view Kite() {
  <path d="M-6-16q-4-22-22-36" fill="none" stroke="#3a3340" stroke-width=".8"/>
  <path d="M-28-52l-15-5-1-13 13 2z" fill="#c8452f"/>
}
