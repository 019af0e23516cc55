/* These are the colors of real things, so they're the same in dark mode. */
.fitting { fill: none; stroke: #44403c; stroke-width: 1.4; stroke-linecap: round; stroke-linejoin: round }
.case { fill: #fafaf9 }
.dark { fill: #44403c }
.brass { fill: #d9b25f }
.yellow { fill: #fde68a }
.red { fill: #c2574a }
.green { fill: #5f9e6e }
