.yard { display: block; width: 100%; min-height: 0; stroke-linecap: round; stroke-linejoin: round }

.sun { fill: #fff3c9 }
.far-hill { fill: #c3d3a0 }
.trunk { fill: none; stroke: #8a6248; stroke-width: 9 }
.leaves { fill: #6c9f6b }
.grass { fill: #9bc17c }
.tuft { fill: none; stroke: #6c9f6b; stroke-width: 3 }
.daisy { fill: #fffaf0 }
.tarmac { fill: var(--tarmac); stroke: #e9dcb8; stroke-width: 7 }
.chalk-ring { fill: none; stroke: #fff; stroke-opacity: 0.22; stroke-width: 4; stroke-dasharray: 46 12 18 12 }
.spotlight { fill: #fff3c940; stroke: #fff3c9; stroke-width: 3; transition: transform 0.45s ease-in-out }

.shadow { fill: #0003 }
.fur { fill: #ec8437 }
.bib { fill: #fff4e4 }
.eyes { stroke: #2b1d1a; stroke-width: 5 }
.paws { fill: none; stroke: #a8501c; stroke-width: 6; transform-origin: 0 -22px }
.running .paws { animation: trot 0.22s ease-in-out infinite alternate }
.running .paws.other { animation-direction: alternate-reverse }

.cloth { fill: var(--handkerchief); stroke: #fff; stroke-width: 2 }
.dots { stroke: #fff; stroke-width: 4.5 }

@keyframes trot {
  from { transform: skewX(-24deg) }
  to { transform: skewX(24deg) }
}

@media (prefers-reduced-motion: reduce) {
  .spotlight { transition: none }
  .running .paws { animation: none }
}
