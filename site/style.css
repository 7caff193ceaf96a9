@import "stet/look";

@palette { color: #c2410c; gray: warm }

:root {
  --font-script: Georgia, "Times New Roman", serif;
  --paper: light-dark(#fffdf6, #1d1b19);
  --paper-shade: light-dark(#f5efe0, #272421);
  --rule: light-dark(#dde6ea, #302e2c);
  --rule-strong: light-dark(#bccdd6, #45423e);
  --rule-second: light-dark(#6d8794, #8b857c);
}

/* Each layer has a colored pencil. It's lighter in the dark, except on drawing paper. */
.ink-0 { --pencil: #b4233c; --ink: light-dark(var(--pencil), #ff9aa8); }
.ink-1 { --pencil: #226b36; --ink: light-dark(var(--pencil), #86d69a); }
.ink-2 { --pencil: #1f62a8; --ink: light-dark(var(--pencil), #8cc0f7); }
.ink-3 { --pencil: #7a3db8; --ink: light-dark(var(--pencil), #c9a5f5); }
.ink-4 { --pencil: #8f5500; --ink: light-dark(var(--pencil), #f0bd62); }
.ink-5 { --pencil: #0b6b70; --ink: light-dark(var(--pencil), #6fd6d9); }
.ink-6 { --pencil: #a3277f; --ink: light-dark(var(--pencil), #f59bd9); }
.ink-7 { --pencil: #4d5563; --ink: light-dark(var(--pencil), #b9c1cf); }

.desk {
  display: flex;
  flex-direction: column;
  height: 100dvh;
}

/* A phone has its tabs where the toasts would be, and above those the place past the last frame. */
@media (width < 760px) {
  .toasts { --toasts-inset: auto 0.5rem 7.5rem auto; }
}
