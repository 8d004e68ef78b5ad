@import "stet/look";

@palette { color: #e3b65c; gray: warm }

:root {
  --font-sans: "Iowan Old Style", "Palatino Linotype", Palatino, Georgia, "Liberation Serif", serif;
  --font-heading: var(--font-sans);
  --font-size: 17px;

  --desk: #1d3532;
  --paper: #fbf6e9;
  --letter-ink: #232b3d;
  --fault: #d2281e;
  --lifted: 0 1px 2px #0006, 0 10px 28px #0005;
}

body {
  background: radial-gradient(120% 90% at 38% 30%, #2b4b45, var(--desk) 60%, #142624) fixed var(--desk);
}

/* The look's controls, in the colors of the desk. */
.screen {
  --foreground: #f3ecd9;
  --faint: #bccdc4;
  --muted-foreground: var(--faint);
  --background: #28463f;
  --card: #28463f;
  --popover: #213b37;
  --muted: #33564e;
  --secondary: #33564e;
  --accent: #3a6057;
  --border: #47685f;
  --input: #7f9d93;

  display: flex;
  flex-direction: column;
  min-height: 100dvh;
  overflow-x: clip;
  background: none;
  color: var(--foreground);
}

@media (min-width: 52.01rem) {
  .screen:has(.play) { height: 100dvh; min-height: 34rem; overflow: clip; }
}

/* A sheet is as large as its container allows, and always exactly the shape of its drawing. Its
   first shadow is a rim of paper, which keeps the writing off the very edge. */
.sheet {
  --rim: clamp(3px, 1cqw, 8px);
  display: block;
  width: min(100cqw - 2 * var(--rim), (100cqh - 2 * var(--rim)) * var(--ratio), 62rem);
  overflow: visible;
  background: var(--paper);
  box-shadow: 0 0 0 var(--rim) var(--paper), 0 2px 4px var(--rim) #0005, 0 12px 30px var(--rim) #0005;
}

/* A passage and its postscripts share an ink, for writing, and a wash, for highlighting. */
.ink-0 { --ink: #1a4fa3; --wash: #8fbcf5; }
.ink-1 { --ink: #9a4a00; --wash: #f7b463; }
.ink-2 { --ink: #1c6b35; --wash: #93d494; }
.ink-3 { --ink: #a3215f; --wash: #f5a0c4; }
.ink-4 { --ink: #5b35ad; --wash: #bfa8f2; }
.ink-5 { --ink: #6b5c00; --wash: #ecdc4f; }
.ink-6 { --ink: #08686e; --wash: #6fd6d2; }
.ink-7 { --ink: #54443a; --wash: #bfae9f; }
