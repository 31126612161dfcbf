.help { width: 700px }
.icon :global(svg) { width: 22px; height: 22px }
h2 { font-size: 1.5rem; outline: none }
h3 { font: 700 1.1rem/1.4 var(--font-heading) }
.keys { display: block; columns: 3; column-gap: 32px }

@media (pointer: coarse), (max-width: 640px) {
  .keys { display: none }
}
