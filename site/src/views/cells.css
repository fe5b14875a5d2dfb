/* This has the browser draw it upright and then turn the picture, which leaves no seams between rows. */
.thumbnail { will-change: transform }
