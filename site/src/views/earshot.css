circle { pointer-events: none; }

.earshot {
  fill: #fffbe612;
  stroke: #fffbe6;
  stroke-width: 2;
  stroke-dasharray: 7 6;
  transition: fill 0.2s;
  animation: appear 0.6s;
}

.considered { fill: #fffbe638; stroke: #fffbe6; stroke-width: 2.5; stroke-dasharray: none; }
.ripple { fill: #fff3c422; stroke: white; stroke-width: 7; opacity: 0; animation: spread 1.1s ease-out; }

@keyframes spread {
  from { scale: 0; opacity: 1; }
  75% { opacity: 0.7; }
}

.peal { fill: #ffd97a30; stroke: #ffd97a; stroke-width: 16; opacity: 0; animation: spread 5s ease-out; }
