figure {
  flex: none;
  margin: 0;
  padding: 0 0.5rem 0.375rem;
  border-radius: 0.5rem;
  background: var(--desk);
}
svg { display: block; width: 100%; max-height: 21dvh; }
figcaption { margin: 0; color: var(--muted-foreground); font-size: 0.75rem; text-align: center; }

rect { fill: var(--card); stroke: var(--border); }
text {
  fill: var(--muted-foreground);
  font-size: 7.5px;
  text-anchor: middle;
  dominant-baseline: central;
}
polyline {
  fill: none;
  stroke: var(--covered);
  stroke-width: 2;
  stroke-dasharray: 0.1 4;
  stroke-linecap: round;
}
.start rect { fill: var(--covered); stroke: none; }
.goal rect { fill: var(--open); stroke: none; }
.start text, .goal text { fill: var(--card); }

/* Where the morning fits the window, the plan gets only the height that six offers leave. */
@media (width > 68rem) {
  svg { max-height: min(21dvh, 100dvh - 38.5rem); }
}
@media (width > 68rem) and (height < 45rem) {
  figure { display: none; }
}
