<svg xmlns="http://www.w3.org/2000/svg" viewBox="0 0 1000 680">
  <!-- All that never changes. The sky is left clear, since the page paints it by the hour. -->
  <defs>
    <g id="pine">
      <ellipse cy="1" rx="11" ry="3" fill="#24412f" opacity=".18"/>
      <path d="M0-38l8 15h-4l8 12h-4l5 9h-26l5-9h-4l8-12h-4z" fill="#47705a"/>
      <path d="M0-38l8 15h-4l8 12h-4l5 9h-13z" fill="#365c4b"/>
    </g>
    <g id="pines">
      <use href="#pine" transform="translate(8 -10) scale(.9)"/>
      <use href="#pine" transform="translate(-14 -3) scale(.8)"/>
      <use href="#pine" transform="translate(23 4) scale(.7)"/>
      <use href="#pine" y="7"/>
    </g>
    <g id="oak">
      <ellipse cy="1" rx="15" ry="4" fill="#24412f" opacity=".18"/>
      <path d="M-2.5 1l1-16h3l1 16z" fill="#70533a"/>
      <path d="M-10-10a9 9 0 0 1-2-17a12 12 0 0 1 24 0a9 9 0 0 1-2 17z" fill="#5d8a50"/>
      <path d="M-15-17a6 6 0 0 1 5-8a9 9 0 0 1 14-10q0 17-19 18z" fill="#77a05c"/>
    </g>
    <g id="cottage">
      <ellipse cy="1" rx="21" ry="4" fill="#24412f" opacity=".18"/>
      <path d="M-15 0v-15h30v15z" fill="#f1e4c6"/>
      <path d="M-18-14l6-12h24l6 12zM6-26v-5h4v5z" fill="#b98f52"/>
      <path d="M-9 0v-9h6v9zM3-5v-5h6v5z" fill="#70533a"/>
    </g>
    <path id="rick" d="M-8 0q0-13 8-17q8 4 8 17z" fill="#c9a04c"/>
    <pattern id="tufts" width="130" height="104" patternUnits="userSpaceOnUse" patternTransform="rotate(-4)">
      <path d="M18 26l-2-5m4 5l2-6M92 70l-2-5m4 5l2-6M60 96l-2-4m4 4l1-5" stroke="#5d8a50" stroke-linecap="round" opacity=".45"/>
      <path d="M48 48h0m5 3h0M112 18h0" stroke="#fbf3d5" stroke-width="2.5" stroke-linecap="round" opacity=".8"/>
    </pattern>
    <pattern id="wheat" width="8" height="8" patternUnits="userSpaceOnUse" patternTransform="rotate(24)">
      <path d="M0 0h8v8h-8z" fill="#e2cb7f"/><path d="M0 0h2v8h-2z" fill="#d1b565"/>
    </pattern>
    <pattern id="greens" width="9" height="9" patternUnits="userSpaceOnUse" patternTransform="rotate(-10)">
      <path d="M0 0h9v9h-9z" fill="#b7a577"/><circle cx="4.5" cy="4.5" r="2.6" fill="#6f9a57"/>
    </pattern>
    <path id="water" d="M612 128C596 160 580 185 590 225S622 280 606 330S574 400 580 455S606 560 650 610Q668 640 640 680H1000V522Q930 484 850 492T778 520Q786 566 742 582T668 556C640 515 640 480 632 440S628 370 638 325S612 255 606 220S606 165 618 128z"/>
  </defs>

  <!-- Mountains -->
  <path d="M0 120l70-48 45 26 85-62 70 58 50-22 80 48 70-30 70 26 70-22 50 8 80-62 60 44 50-26 70 44 80-40v140h-1000z" fill="#9fa9c0"/>
  <path d="M200 36l70 58-30 60-25-70zM740 40l60 44-25 70-22-72zM850 58l70 44-45 50zM70 72l45 26-30 50z" fill="#8b96b2"/>
  <path d="M200 36l29 24-15-3-8 10-10-11-27 3zM740 40l28 21-14-1-9 9-9-11-24 4zM850 58l19 12-12 0-7 6-5-7-15-1z" fill="#f8f4ea"/>
  <path d="M0 138Q70 96 170 132T380 128T600 130Q680 104 770 132T1000 112V260H0z" fill="#7d9c8c"/>

  <!-- Hills, from the farthest -->
  <path d="M0 170Q140 140 270 176Q400 128 500 140T640 172Q760 160 850 146T1000 160V680H0z" fill="#93b07f"/>
  <path d="M0 268Q160 214 320 224T640 240T1000 232V680H0z" fill="#a6be82"/>
  <path d="M0 352Q180 312 380 330T720 346T1000 338V680H0z" fill="#b7c987"/>
  <path d="M0 500Q170 462 360 496T700 490T1000 450V680H0z" fill="#c3cf8a"/>
  <path d="M0 180H1000V680H0z" fill="url(#tufts)"/>

  <!-- Fields, and the hermit's crag -->
  <path d="M862 386l84-14q30 30 44 70l-100 18q-8-42-28-74z" fill="url(#wheat)"/>
  <path d="M492 618l92-26q28 36 30 70l-104 10z" fill="url(#wheat)"/>
  <path d="M10 486l56-10 14 62-66 10z" fill="url(#greens)"/>
  <use href="#rick" x="910" y="414"/><use href="#rick" x="946" y="432"/><use href="#rick" x="566" y="640"/>
  <path d="M0 160l24-12 42 0 18 22 56 6 30 34-12 34-60 16-98-8z" fill="#9b968f"/>
  <path d="M0 160l24-12 42 0 18 22 56 6 30 34-60 14-110-6z" fill="#bcb6a8"/>
  <path d="M34 222l-4 30M78 224l6 30M136 220l-4 26" stroke="#827e7a" stroke-width="2"/>

  <!-- The river, the mill race and the lake -->
  <use href="#water" fill="none" stroke="#dcd9a8" stroke-width="9" stroke-linejoin="round"/>
  <path d="M622 360Q690 380 688 440T650 510" fill="none" stroke="#74aab8" stroke-width="9"/>
  <use href="#water" fill="#74aab8"/>
  <path d="M700 680Q720 622 790 604Q812 540 880 526T1000 560V680z" fill="#659dae"/>
  <path d="M604 250h9M606 352h14M592 404h18M604 416h14M612 520h18M642 574h22M700 630h30M716 640h22M782 650h36M934 548h30M948 558h22M944 648h32M800 590h20" stroke="#d3e8e6" stroke-width="2" stroke-linecap="round" opacity=".8"/>
  <path d="M590 286q34-12 68 2v30h-12q-2-14-22-14t-22 14h-12z" fill="#aaa498" stroke="#827e7a" stroke-width="1.5"/>

  <!-- Woods and cottages -->
  <use href="#pines" x="212" y="170"/><use href="#pines" x="272" y="186"/><use href="#pines" x="346" y="164"/>
  <use href="#pines" x="668" y="172"/><use href="#pines" x="724" y="196"/><use href="#pines" x="786" y="168"/>
  <use href="#pines" x="664" y="232"/><use href="#pines" x="984" y="180"/><use href="#pines" x="30" y="306"/>
  <use href="#pine" x="92" y="304"/><use href="#pine" x="484" y="262"/><use href="#pines" x="975" y="362"/>
  <use href="#oak" x="540" y="348"/><use href="#oak" x="562" y="366"/><use href="#oak" x="684" y="366"/>
  <use href="#oak" x="836" y="404"/><use href="#oak" x="20" y="400"/><use href="#oak" x="228" y="548"/>
  <use href="#oak" x="566" y="572"/><use href="#oak" x="22" y="660"/><use href="#oak" x="52" y="674"/>
  <use href="#oak" x="212" y="674"/><use href="#oak" x="892" y="356"/>
  <use href="#cottage" x="492" y="362"/><use href="#cottage" x="408" y="392"/>
</svg>
