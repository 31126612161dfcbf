/* They're a beagle, a corgi, a poodle, a Dalmatian, a husky and a pug. */
.dog-alfie { --coat: #cf8a45; --accent: #7d4a26; --wag: 0.9s }
.dog-biscuit { --coat: #f0a24a; --accent: #e58f34; --wag: 0.7s }
.dog-coco { --coat: #a9755a; --accent: #70452f; --pale: #d8b092; --wag: 1.2s }
.dog-dot { --coat: #fff; --accent: #45403f; --wag: 0.8s }
.dog-enzo { --coat: #8692a3; --accent: #626d7e; --wag: 1.4s }
.dog-fig { --coat: #ecd0a0; --accent: #55443c; --pale: #94796a; --wag: 0.6s }

.pup { stroke: var(--ink); stroke-width: 2; stroke-linejoin: round; stroke-linecap: round }
.coat { fill: var(--coat) }
.accent { fill: var(--accent) }
.pale, .muzzle, .blaze { fill: var(--pale, #fffaf0) }
.muzzle, .blaze, .eye, .glint, .inner-ear, .shadow, .initial { stroke: none }
.line { fill: none; stroke-width: 1.7 }
.spots { stroke-width: 5.5 }
.nose, .eye { fill: var(--ink) }
.glint { fill: #fff }
.inner-ear { fill: #f6c1b5 }
.shadow { fill: rgb(50 80 20 / 0.2) }
.bandana { fill: var(--leash) }
.initial { fill: var(--on-leash); font-size: 17px; font-weight: 800; text-anchor: middle }
.tongue { fill: #f27d8c; stroke-width: 1.5; opacity: 0; transition: opacity 0.15s }
.happy .tongue { opacity: 1 }

@media (prefers-reduced-motion: no-preference) {
  .head { transition: rotate 0.25s }
  .happy .head { rotate: -8deg }
  .tail { transform-origin: 18px 60px; animation: wag var(--wag) ease-in-out infinite alternate }
  .happy .tail { animation-duration: 0.14s }
}

@keyframes wag {
  from { rotate: -12deg }
  to { rotate: 10deg }
}
