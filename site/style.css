@import "stet/look";

@palette { color: #2c6b3f; gray: warm }

:root {
  --background: light-dark(#f7f1e1, #171d17);
  --card: light-dark(#fffdf6, #232a22);
  --font-size: 15px;
  --ink: #33261f;
  --lawn: #cbe59a;
  --radius: 12px;
  --warning-height: 28px;
  --font-heading: "Iowan Old Style", "Palatino Linotype", Palatino, Georgia, serif;

  /* Paper is light in dark mode too, and good and bad news is only written on it. */
  --paper: #fffdf6;
  --paper-border: 1px solid #ddd2b6;
  --paper-dashes: 2px dashed #d3c59f;
  --paper-radius: 14px;
  --good: #236636;
  --bad: #a8480f;
}

h1, h2 { font-family: var(--font-heading) }

/* A leash's color, and the color of a letter that's written on it. */
.dog-alfie { --leash: #dc3a35; --on-leash: #fff }
.dog-biscuit { --leash: #58b8f5; --on-leash: var(--ink) }
.dog-coco { --leash: #ffd12e; --on-leash: var(--ink) }
.dog-dot { --leash: #7443c4; --on-leash: #fff }
.dog-enzo { --leash: #0b8573; --on-leash: #fff }
.dog-fig { --leash: #ffa3d0; --on-leash: var(--ink) }
