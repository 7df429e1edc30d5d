@import "stet/look";

@palette { color: #2a6ee0; gray: neutral }

:root {
  --ink: #30343f;
  --radius: 10px;
  --font-size: 15px;
  --font-heading: "Iowan Old Style", "Palatino Linotype", Palatino, Georgia, serif;
}

body { background: light-dark(#f6f4ef, #1b1c21) }

.red, [data-pigment=red] { --pigment: #e23838; --on-pigment: #fff }
.yellow, [data-pigment=yellow] { --pigment: #ffd62e; --on-pigment: #30343f }
.blue, [data-pigment=blue] { --pigment: #2a6ee0; --on-pigment: #fff }

/* The board is as large as the window's height allows, so that play never needs a scroll. */
.game {
  display: grid;
  grid-template: "stage header" auto "stage panel" 1fr
    / minmax(0, max(26rem, (100dvh - 2rem) * 760 / 730)) 23rem;
  gap: 0.9rem 1.75rem;
  justify-content: center;
  padding: 1rem;
}

.stage { grid-area: stage; position: sticky; top: 1rem; align-self: start }

.game > header { grid-area: header; display: grid; gap: 0.4rem }
.game > header > * { margin: 0 }
.game > header h2 { font: 700 2rem/1.1 var(--font-heading); white-space: pre-wrap; overflow-wrap: anywhere }

.masthead { display: flex; align-items: center }
h1 { flex: 1; margin: 0; font-size: 1.15rem; font-style: italic; color: var(--muted-foreground) }

/* An enlarged label is as large as the text around the board, which is larger on a touch screen. */
#enlarged { font: inherit }

.wide-dialog { width: min(50rem, 100vw - 1.5rem); max-width: none }
.dialog-header { display: flex; align-items: center; justify-content: space-between }
.dialog-header h2 { margin: 0; font: 700 1.6rem var(--font-heading) }

/* Remove's question holds a town's name, which may have no space to break at. */
[role=alertdialog] { overflow-wrap: anywhere }

@media (max-width: 52rem) {
  .game {
    grid-template: "header" "stage" "panel" / minmax(0, 42rem);
    gap: 0.75rem;
    padding: 0.75rem;
  }

  .stage { position: static; margin-inline: -0.5rem }
}

/* A finger on the board draws, so a board that filled the screen would leave no way to scroll. */
@media (max-width: 52rem) and (any-pointer: coarse) {
  .stage { justify-self: center; width: min(100% + 1rem, (100svh - 3rem) * 760 / 730) }
}
