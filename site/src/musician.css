svg { display: block; width: 100%; overflow: visible; stroke-linecap: round; stroke-linejoin: round }
.bob { translate: 0 calc(var(--pulse) * 4px) }
.legs { stroke: #5a5485; stroke-width: 8 }
.torso { stroke: currentColor; stroke-width: 19 }
.robe { fill: currentColor; stroke: #0b071880 }
.hair { fill: var(--hair) }
.skin { fill: var(--skin) }
.dark { fill: #171226 }
.arms { fill: none; stroke: var(--skin); stroke-width: 4.5 }
.gear { fill: var(--gear, #f4f1ff) }
.neck { stroke: #b98a5a; stroke-width: 3.5 }
.keys { stroke: #171226; stroke-width: 4; stroke-dasharray: 2 3; stroke-linecap: butt }
