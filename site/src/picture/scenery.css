.star { fill: #ffeede; opacity: 0.35 }
.halo { fill: #ff9c7a; opacity: 0.1 }
.far-hills { fill: #8d3f73 }
.near-hills { fill: #4a2860 }
.bark { fill: #d9b79f }
.grain { fill: none; stroke: #b08877; stroke-width: 3; stroke-linecap: round }
.twig { stroke: #c29d89; stroke-width: 4; stroke-linecap: round }
.leaf { fill: #2f6f6c }
.leaf.young { fill: #53998a }
.blossom { fill: #ffd866; stroke: #ff8f9b; stroke-width: 8; stroke-dasharray: 2.2 0.9 }
