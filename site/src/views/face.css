.frame { fill: #4a3426; stroke: #7a5a3d; stroke-width: 1; }
.notches { fill: none; stroke: #d9b877; stroke-width: 2; stroke-dasharray: 0.14 0.86; opacity: 0.6; }
.wedge { fill: var(--paint); }
.shade { fill: none; stroke: rgb(30 16 8 / 0.14); stroke-width: 3; }
.spoke { stroke: #4a3426; stroke-width: 0.8; }
.peg { fill: #f3dca4; stroke: #4a3426; stroke-width: 1.2; }

.emblem { color: var(--paint-ink); }

.hub { color: var(--paint); }
.hub > circle { fill: #231b18; stroke: #d9b877; stroke-width: 1; }
