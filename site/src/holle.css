text { fill: var(--prose); font: italic 21px var(--font-story) }

.moon { fill: #8d9dff; opacity: 0.2 }
.cloud { fill: #6f67ad }
.dress { fill: #3f7fc4 }
.arm { fill: none; stroke: #3f7fc4; stroke-width: 13; stroke-linecap: round }
.hair { fill: #e6e4f5 }
.skin { fill: #f6c9a8 }
.cheek { fill: #f19a94 }
.features { fill: none; stroke: #3b2848; stroke-width: 1.7; stroke-linecap: round }

.patch { stroke: #fff8ec; stroke-width: 1; stroke-dasharray: 2 2 }
.patch-0 { fill: #e8647f }
.patch-1 { fill: #fbe8cd }
.patch-2 { fill: #57b8b5 }
.patch-3 { fill: #f3bd5e }
