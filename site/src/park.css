.park {
  --ground: var(--lawn);
  display: block;
  width: 100%;
  height: auto;
  border-radius: 18px 18px 0 0;
  user-select: none;

  /* A sideways swipe leads a dog, and any other still scrolls the page. */
  touch-action: pan-y pinch-zoom;
}

.name { fill: var(--ink); font-size: 16px; font-weight: 700; text-anchor: middle }
