.cockatoo { stroke-linecap: round; stroke-linejoin: round }

.skull { fill: #fffefa }
.belly { fill: #fbf6ee }
.neck { stroke: #fbf6ee; stroke-width: 86 }
.shade { fill: #ebe0dc }
.down { fill: none; stroke: #e2d5d2; stroke-width: 2.5 }
.plume { fill: #f4ece6; stroke: #d6c5c6; stroke-width: 1.5 }
.lining { fill: #fbe58c; stroke: #e3c567; stroke-width: 1.5 }
.flush, .cheek { fill: #fdeea6 }

.crest path { fill: #f9c513; stroke: #d99a0b; stroke-width: 1.2 }
.crest .pale { fill: #ffe04a }

.leg, .foot { fill: none; stroke: #4a4458; stroke-width: 9 }
.leg { stroke-width: 11 }

.eye-ring { fill: #cfe6f5 }
.eye { fill: #211a26 }
.glint { fill: white }
.eyelid { fill: none; stroke: #211a26; stroke-width: 3.5 }
.beak { fill: #474356 }
.jaw { fill: #262230 }
.tongue { fill: #d9667a }
.shine { fill: none; stroke: #7d7890; stroke-width: 3 }
