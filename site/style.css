@import "stet/look";

@palette { color: #1f4f9c; gray: neutral }

:root {
  --radius: 10px;
  --font-heading: "Iowan Old Style", Charter, "Bitstream Charter", Georgia, serif;

  --desk: light-dark(#f3eee3, #14161b);
  --paper: light-dark(#fffdf8, #1d2028);
  --rule: light-dark(#e2dac8, #343946);
  --shade: light-dark(#f6f2e8, #242832);
  --faint: light-dark(#7a7365, #8d94a3);

  /* Her own figures are in blue ink, and each mark has a color and a wash. */
  --ink: light-dark(#1f4f9c, #93b8f7);
  --ink-wash: light-dark(#e4edfb, #22324f);
  --right: light-dark(#1c6b3f, #7fd6a0);
  --right-wash: light-dark(#e6f4e8, #1c3226);
  --carried: light-dark(#855400, #f0c060);
  --carried-wash: light-dark(#fdf0cd, #3a3018);
  --mistake: light-dark(#b0271d, #ff9b90);
  --mistake-wash: light-dark(#fde4df, #43221f);
}

html, body { background: var(--desk) }

[data-mark="right"] { --mark: var(--right); --wash: var(--right-wash) }
[data-mark="carried"] { --mark: var(--carried); --wash: var(--carried-wash) }
[data-mark="back_on_track"], [data-mark="not_marked"] { --mark: var(--ink); --wash: var(--ink-wash) }
[data-mark="mistake"] { --mark: var(--mistake); --wash: var(--mistake-wash) }

/* The look's gray buttons would be lost on these backgrounds. */
button.outlined { border: 1px solid var(--rule); background: var(--paper) }
button.outlined:hover { border-color: var(--ink) }

/* At the foot of the window, a toast that stays would cover buttons that can't scroll clear of it. */
.toasts { --toasts-inset: 0 0 auto 0; margin-inline: auto }

/* The only toast has an "OK", which does what its × would. */
.toast [aria-label="Dismiss"] { display: none }

.paper {
  padding: 1.1rem 1.25rem;
  border: 1px solid var(--rule);
  border-radius: 14px;
  background: var(--paper);
  box-shadow: 0 1px 2px #0000000a, 0 8px 24px -16px #00000033;
}

@media (max-width: 40rem) {
  .paper { padding: 0.85rem 0.6rem }
}
