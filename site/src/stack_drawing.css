/* The picture is of the night, in both light and dark mode. */
.drawing { display: block; width: 100%; border-radius: var(--radius); background: var(--night) }
text { fill: #eef1ff; font-size: 16px; font-weight: 600; text-anchor: middle }
.caption { fill: #98a1cc; font-size: 15px; font-weight: 400 }
.guide { fill: none; stroke: #7983b5 }
.light-path { stroke: #fff; stroke-dasharray: 10 4 2 4; opacity: .45 }
.tube { fill: #39426f }
.neck { fill: #566194 }
.body { fill: #8f3347 }
.fins { fill: none; stroke: #60202f; stroke-width: 3; stroke-linecap: round }
.sensor { fill: #8ff0d4 }
.ring, .shim { --metal: var(--own) }
:is(.ring, .shim).loaner { --metal: var(--loaner) }
.ring text, .shim text, .shim rect { fill: var(--metal) }
.ring polygon {
  fill: var(--metal);
  stroke: color-mix(in srgb, var(--metal) 55%, var(--night));
  stroke-width: 1.5;
  stroke-linejoin: round;
}

/* A ring that has next to no length would otherwise be hidden by its neighbors. */
.ring.thin polygon { stroke: var(--metal); stroke-width: 6; stroke-linejoin: bevel }
