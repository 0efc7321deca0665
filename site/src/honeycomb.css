.skin { fill: #f4e6cb; stroke: #e3cfa9; stroke-width: 3; stroke-linejoin: round }
.ticklish .skin { fill: var(--tuft); stroke: var(--ink) }
.calming .skin { fill: #8a97ab; stroke: #66748a }
.pointed .skin { stroke: var(--ink); stroke-width: 7 }

text { fill: var(--ink); font-weight: 700; text-anchor: middle }
.worth { font-size: 21px }
.name { font-size: 17px; opacity: 0.65 }
.doubt { fill: var(--doubt); stroke: white; stroke-width: 6; paint-order: stroke; font-size: 29px }

.touch { fill: none; stroke: var(--ink); stroke-width: 4; stroke-dasharray: 9 7 }
.rose .mark { fill: var(--tuft); stroke: var(--ink); stroke-width: 4; stroke-linejoin: round }
.lay .mark { fill: var(--ink); opacity: 0.6 }

.tiny text { display: none }
.tiny .touch { fill: white; r: 20px; stroke-width: 9; stroke-dasharray: none }
