.dawn { --zenith: #b5b4d8; --horizon: #fbd3a4; --sun: #fff3cf; --shade: #ff9d5c12; }
.daylight { --zenith: #8ec3e2; --horizon: #e2f0ec; --sun: #fffbe0; --shade: #ffffff00; }
.dusk { --zenith: #6f659e; --horizon: #f5a273; --sun: #ffdc9a; --shade: #7a35562e; }
.night { --zenith: #171d42; --horizon: #46528a; --sun: #ffffff; --shade: #131a4a70; }

.zenith { stop-color: var(--zenith); transition: stop-color var(--sky-fade, 3s); }
.horizon { stop-color: var(--horizon); transition: stop-color var(--sky-fade, 3s); }
.sun { fill: var(--sun); stroke: var(--sun); stroke-opacity: 0.3; stroke-width: 18; transition: all var(--sky-fade, 1s); }
.clouds { stroke: white; stroke-width: 13; stroke-linecap: round; opacity: 0.45; }
.shade { fill: var(--shade); pointer-events: none; transition: fill var(--sky-fade, 3s); }
