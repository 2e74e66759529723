.figure { stroke: var(--ink); stroke-width: 1.8; stroke-linejoin: round; stroke-linecap: round }

.complexion-0 { --skin: #ffd9b8; --hair: #6b3f23 }
.complexion-1 { --skin: #e5ac7f; --hair: #3b2620 }
.complexion-2 { --skin: #bd8157; --hair: #251a1c }
.complexion-3 { --skin: #f8c9a6; --hair: #d9a441 }

.skin { fill: var(--skin) }
.hair { fill: var(--hair) }
.clothes { fill: var(--dress) }
.trousers { fill: #40303c }
.sleeves { stroke: var(--dress); stroke-width: 8 }
.emblem { fill: var(--emblem, #fff); stroke: none }
.line { fill: none }
.eyes { stroke-width: 4.2 }
.blush { stroke: #f0707080; stroke-width: 6 }
.smile { fill: #8c2b35; stroke-width: 1.2 }

.villager { --dress: #b0a6a2; --hair: #6f6566; --ink: #3d3339 }
.villager .skin { fill: color-mix(in srgb, var(--skin) 50%, #b0a6a2) }

.barnaby { --dress: var(--stumble) }
.boots { fill: #ffd23f }
.stripes { stroke: #fff3dc; stroke-width: 4 }
.mop { fill: #e8752a }
.eye-white { fill: #fff; stroke-width: 1.2 }
.nose { fill: #ef6a5a; stroke-width: 1.2 }

.token { stroke: var(--ink); stroke-width: 1.8; stroke-linejoin: round; filter: drop-shadow(0 1px 2px var(--ink)) }
.backing { fill: var(--dress); stroke: #fff; stroke-width: 3 }
.token .stripes { stroke-width: 5 }
.token .trousers { stroke: #fff }

.fiddler { --dress: #3d6b63 }
.fiddler .sleeves { fill: none; stroke: #e8dcc0 }
.fiddle { fill: #c9752f }
.horsehair { stroke: #fff0cf }
