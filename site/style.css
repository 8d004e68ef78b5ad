@import "stet/look";

@palette { color: #e3b65c; gray: warm }

:root {
  --font-sans: "Iowan Old Style", "Palatino Linotype", Palatino, Georgia, "Liberation Serif", serif;
  --font-heading: var(--font-sans);
  --font-size: 17px;

  --desk: #1d3532;
  --paper: #fbf6e9;
  --letter-ink: #232b3d;
  --fault: #d2281e;
  --lifted: 0 1px 2px #0006, 0 10px 28px #0005;
}

body {
  background: radial-gradient(120% 90% at 38% 30%, #2b4b45, var(--desk) 60%, #142624) fixed var(--desk);
}

/* A passage and its postscripts share an ink, for writing, and a wash, for highlighting. */
.ink-0 { --ink: #1a4fa3; --wash: #8fbcf5; }
.ink-1 { --ink: #9a4a00; --wash: #f7b463; }
.ink-2 { --ink: #1c6b35; --wash: #93d494; }
.ink-3 { --ink: #a3215f; --wash: #f5a0c4; }
.ink-4 { --ink: #5b35ad; --wash: #bfa8f2; }
.ink-5 { --ink: #6b5c00; --wash: #ecdc4f; }
.ink-6 { --ink: #08686e; --wash: #6fd6d2; }
.ink-7 { --ink: #54443a; --wash: #bfae9f; }
