/* The park is as wide as it can be while its picture and its buttons still fit the window's height. */
main {
  display: grid;
  grid-template:
    "board header" auto
    "board notes" auto
    "board guide" 1fr
    / clamp(420px, (100dvh - 154px) * 600 / 690, min(52vw, 760px)) minmax(0, 680px);
  justify-content: center;
  gap: 18px 36px;
  padding: 20px;
}

header { grid-area: header; display: flex; flex-wrap: wrap; align-items: center; gap: 2px 0 }
aside { grid-area: guide }
header p { width: 100%; margin: 0 0 12px }
h1 { flex: 1; margin: 0; font-size: clamp(1.4rem, 2.8vw, 2.3rem); font-weight: 700; line-height: 1.15 }

.notes { grid-area: notes; display: grid; grid-template-columns: minmax(0, 1fr); align-content: start; gap: 18px }

.board {
  grid-area: board;
  align-self: start;
  position: sticky;
  /* The smallest park is nearly 600px tall. In a shorter window, its top scrolls away and its buttons stay. */
  top: min(20px, 100dvh - 600px);
  /* With `hidden`, a sniff's advice would stick to the board and not to the window. The warning of
     unsaved moves reaches out above it. */
  overflow-x: clip;
  border: 2px solid var(--ink);
  border-radius: 20px;
  background: var(--card);
}

/* On a narrow screen the views sit just above the park, so that both are in sight while calling. */
@media (max-width: 900px) {
  main {
    grid-template: "header" "notes" "board" "guide" / minmax(0, 600px);
    gap: 10px;
    padding: 10px;
  }

  .notes { gap: 10px }
  .board { position: relative; top: 0 }
}
