.rating { flex: none; height: 1.1em }
path { fill: none; stroke: #b09b72; stroke-width: 1.6; stroke-linejoin: round }
.earned { fill: #f5a800; stroke: #8a5a00 }
