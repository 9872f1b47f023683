.overview { padding: 0.6rem 0.5rem 0; }
svg { display: block; width: 100%; height: 3rem; overflow: visible; cursor: pointer; }
p { margin: 0.3rem 0 0; color: var(--muted-foreground); font-size: 0.72rem; }

rect, line { vector-effect: non-scaling-stroke; }
line { stroke: #8591ab; stroke-dasharray: 3 3; }

/* In a long episode a bar is thinner than a pixel, so a faulty one gets an outline too. */
.sound { fill: #39414f; }
.open { fill: var(--fault); stroke: var(--fault); stroke-width: 0.5; }
.waived { fill: var(--warning); stroke: var(--warning); stroke-width: 0.5; }
.here { fill: none; stroke: #fff; stroke-width: 1.5; }
