.you { --skin: #d9a077; --hair: #5a3524; --shirt: #fff4e4; --legs: #6f9fe0 }
.mina { --skin: #c98d62; --hair: #2a1b22; --shirt: #f08fb0; --legs: #fbe3d0 }
.theo { --skin: #f7cfae; --hair: #cf6a2c; --shirt: #5aa7e6; --legs: #e9d8a6 }
.ada { --skin: #94603f; --hair: #241716; --shirt: #f6b93f; --legs: #d98bd0 }
.kofi { --skin: #7d4d33; --hair: #1d1414; --shirt: #ef7357; --legs: #a9d6e5 }
.yuki { --skin: #f3d0a8; --hair: #17161f; --shirt: #b79af0; --legs: #8fd6b4 }

.shadow { fill: #0003 }
.skin { fill: var(--skin) }
.hair { fill: var(--hair) }
.shirt { fill: var(--shirt) }
.shoe { fill: #fffaf0 }
.legs { fill: none; stroke: var(--legs); stroke-width: 12 }
.arm { fill: none; stroke: var(--skin); stroke-width: 9 }
.upper { transition: transform 60ms }
.eyes { stroke: #1d1414; stroke-width: 4.5 }
.cheeks { stroke: #f2607055; stroke-width: 8 }
.mouth { fill: none; stroke: #3d1a1a; stroke-width: 2.2 }
.mouth.open { fill: #6e2228 }

.name { fill: #fff; fill-opacity: 0.85; font-size: 16px; font-weight: 700; text-anchor: middle }

.burst {
  fill: var(--sound);
  stroke: var(--tarmac);
  stroke-width: 2;
  paint-order: stroke;
  transform: scale(1.6);
  animation: burst 90ms ease-out;
}

@media (max-width: 600px) {
  .name { font-size: 26px }
}

@keyframes burst {
  from { transform: scale(1) }
}
