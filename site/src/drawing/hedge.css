.shade { fill: rgb(50 80 20 / 0.16) }
.crown { fill: #4c9650 }
.body { fill: #387f46 }
.skirt { fill: #2a663b }
.leaf-0 { fill: #6fb560 }
.leaf-1 { fill: #4f9b52 }
.leaf-2 { fill: #235a35 }
.sign { fill: var(--ink); font: italic 16px var(--font-heading); text-anchor: middle }
.sign rect { fill: #f7e3b9; stroke: var(--ink); stroke-width: 2 }
.count { font-size: 25px; font-style: normal; font-weight: 700 }

/* The hedge falls flat about its foot, and its leaves flutter down after it. */
.hedge { transform-origin: 300px 280px }
.fallen { scale: 1 0; opacity: 0; visibility: hidden }
.loose { opacity: 0; transform-box: fill-box; transform-origin: center; pointer-events: none }

@media (prefers-reduced-motion: no-preference) {
  .fallen { transition: scale 0.8s cubic-bezier(0.6, -0.35, 0.8, 0.5), opacity 0.1s 0.7s, visibility 0s 0.8s }
  .loose { animation: flutter 1.5s 0.35s ease-out }
  .flurry g:nth-child(odd) .loose { --drift: -40px; animation-duration: 1.9s }
}

@keyframes flutter {
  0%, 60% { opacity: 1 }
  to { translate: var(--drift, 30px) 150px; rotate: 300deg }
}
