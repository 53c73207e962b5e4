@import "stet/look";

@palette { color: #f2b134; gray: cool }

:root {
  --background: light-dark(#fff, #101c26);
  --ink: #2b1d16;
  --cream: #fff8e7;
  --gold: #f7c04a;
  --wet: #7fd0ff;
  --dry: #8fdc9b;
  --trouble: #ff9d85;
  --panel: #1b2b38;
  --font-heading: "Iowan Old Style", "Palatino Linotype", Palatino, Georgia, serif;
}

/* Each stall's color is on its awning, its cord, its bucket and its controls. */
.stall-0 { --stall: #d9402f }
.stall-1 { --stall: #1f8f5a }
.stall-2 { --stall: #8a4fc7 }
.stall-3 { --stall: #dd7a0b }
.stall-4 { --stall: #d23c8b }
.stall-5 { --stall: #3563d9 }

/* The width follows the window's height, so that the street and its controls fit together. */
main {
  width: min(100%, clamp(1080px, (100dvh - var(--controls, 270px)) * 2.22, 1700px));
  margin-inline: auto;
  padding: 12px 20px 40px;
}

main:has(.own-streets) { --controls: 300px }

main > header { display: flex; flex-wrap: wrap; align-items: center; gap: 4px 20px }
main > header [role="tablist"] { margin-inline-start: auto; border: 0; box-shadow: none }
main > header [role="tab"] { position: relative; flex-direction: column; justify-content: center; gap: 1px; height: auto; padding-block: 2px 6px }
h1 { margin: 0; font-size: 1.7rem; color: var(--cream); white-space: nowrap }
h1 em { font-weight: 400; color: var(--gold) }

.market { display: grid; grid-template-columns: minmax(0, 1fr); gap: 12px; margin: 0; padding: 10px 0 0 }
.story { margin: 0; color: #d5dfe6 }
.lead { display: flex; flex-wrap: wrap; align-items: center; gap: 10px 16px }
.lead .story { flex: 1 1 20rem; font-size: 1.05rem; line-height: 1.22 }
.story b { color: var(--cream); white-space: pre-wrap }
.actions { gap: 0 }
.lead > .primary { min-width: 12.5rem; min-height: 2.6rem; font-size: 1rem; font-weight: 700 }
.panel { padding: 12px 16px; border-radius: 14px; background: var(--panel) }

dialog { width: min(36rem, 100% - 20px); max-width: none; background: var(--panel) }

.swatch { display: inline-flex; align-items: center; gap: 7px }
.swatch::before { content: ""; width: 12px; height: 12px; border-radius: 50%; background: var(--stall) }

/* The banner hangs in the sky where there's room, and otherwise goes under the street. */
.theater { position: relative; container: theater / inline-size }
.banner:not(:empty) { margin-top: 10px }

/* The taller picture is narrower, unless it would then scroll, so that the controls stay put. */
.theater:has(.tall) { width: clamp(100% * 630 / 710, 860px, 100%); margin-inline: auto }

@media (width >= 900px) {
  .banner { position: absolute; top: 0; left: 50%; width: max-content; translate: -50% }
}

.welcome { margin: 0; padding: 8px 18px; border-radius: 14px; background: var(--cream); color: var(--ink); font-size: 1rem }

@media (width < 720px) {
  main { padding-inline: 10px }
  main > header [role="tablist"] { display: grid; grid-template-columns: repeat(3, auto); gap: 2px 6px; width: 100% }
  .lead > .primary { flex: 1 }
}

/* The panels for rigging and for editing both begin with these. */
.notes { display: flex; flex-wrap: wrap; gap: 0 20px; margin-bottom: 4px }
.notes p { margin: 0; color: #a9bac7 }
.notes b { color: white }

/* There's always room for a message, so that no control moves when it comes or goes. */
.advice { flex: 1 1 34rem }
.advice [role="status"] { color: var(--gold) }

@media (width < 620px) {
  .advice { min-height: 2lh }
}

.picker { --stall: #7f9db3; display: flex; flex-wrap: wrap; gap: 4px; margin-inline-end: auto }
.picker [aria-pressed="true"] {
  background: color-mix(in srgb, var(--stall) 28%, transparent);
  box-shadow: inset 0 0 0 2px var(--stall);
  color: white;
}
