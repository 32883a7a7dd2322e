.car { margin: 0 }
svg { display: block; width: 100% }
figcaption { text-align: center; font-size: 0.8rem; color: var(--muted-foreground) }

.streamline {
  fill: none;
  stroke: #7fd6ff;
  stroke-width: 1.2;
  stroke-dasharray: 90 14 6 14;
  opacity: 0.25;
  animation: blow 2.4s linear infinite;
}
.streamline:nth-child(even) { animation-duration: 1.8s }
@keyframes blow { to { stroke-dashoffset: -124 } }
@media (prefers-reduced-motion: reduce) { .streamline { animation: none } }

.ground { stroke: #4a6a7a; stroke-width: 1.5 }
.body { fill: #24485a; stroke: #6f98ab; stroke-width: 1.2; stroke-linejoin: round }
.halo { fill: none; stroke: #6f98ab; stroke-width: 3; stroke-linecap: round }
.helmet { fill: #d8e6ec }
.tire { fill: #08131a; stroke: #4a6a7a; stroke-width: 1.5 }
.rim { fill: #16303d; stroke: #6f98ab; stroke-width: 1.2 }

.part { fill: var(--tone); fill-opacity: 0.8; stroke: var(--tone); stroke-linejoin: round }
.untouched .part { fill-opacity: 0.15; stroke-opacity: 0.5 }
line { stroke: var(--tone); opacity: 0.6 }
text { fill: var(--muted-foreground); font-size: 14px; text-anchor: middle }
text.gain { fill: var(--tone); font-size: 19px; font-weight: 600 }

@media (max-width: 36rem) {
  text { font-size: 20px }
  text.gain { font-size: 23px }
}
