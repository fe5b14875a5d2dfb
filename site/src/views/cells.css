/* This has the browser draw it upright and then turn the picture, which leaves no seams between rows. */
.thumbnail { will-change: transform }

.obstruction { fill: var(--telescope); opacity: 0.5; pointer-events: none }

/* A strut may be much thinner than a pixel. */
.strut { stroke: var(--telescope); stroke-width: 0.75px; vector-effect: non-scaling-stroke }
