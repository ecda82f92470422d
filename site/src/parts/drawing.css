.drawing { display: grid; place-items: center; aspect-ratio: 1; width: var(--drawing-size, 4.5rem); flex: none }
.sketch { width: 100%; height: auto; overflow: visible; stroke-linecap: round; stroke-linejoin: round }
.drawing .sketch { mask: conic-gradient(from 70deg, #000 var(--whole), #00000038 0) }
.outline { fill: var(--stone, #dcb981); stroke: #4a3823; stroke-width: 2.4 }
.markings { fill: none; stroke: #4a3823; stroke-width: 1.6; opacity: var(--sharp, 0.8) }

.stone-0 { --stone: #dcb981 }
.stone-1 { --stone: #d9a285 }
.stone-2 { --stone: #e8dfc8 }
.stone-3 { --stone: #b9bd9c }
.stone-4 { --stone: #a9b8c2 }

.whole-1 { --whole: 35% }
.whole-2 { --whole: 55% }
.whole-3 { --whole: 75% }
.whole-4 { --whole: 90% }
.whole-5 { --whole: 100% }

.sharp-1 { --sharp: 0.1 }
.sharp-2 { --sharp: 0.25 }
.sharp-3 { --sharp: 0.45 }
.sharp-4 { --sharp: 0.7 }
.sharp-5 { --sharp: 1 }
