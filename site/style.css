@import "stet/look";

@palette { color: #176b87; gray: warm }

:root {
  --ink: #232741;
  --good: #14934a;
  --radius: 12px;
  --font-sans: ui-rounded, "Nunito", "Trebuchet MS", system-ui, sans-serif;
  --font-heading: var(--font-sans);
}

/* Each window has a color, on the meter and in the creek. */
.early { --press: #c4a2ff; }
.square { --press: #ffd23f; }
.late { --press: #ff8a6b; }

/* Each level is played in one of four lights. */
.morning {
  --sky: #8fd3f0; --haze: #fff1d0; --sun: #ffe9a3; --clouds: 0.85; --pane: #bfe6f5;
  --far-hills: #b5d8cc; --near-hills: #8fc6a2; --pines: #3f8a68; --bushes: #58a564;
  --grass: #8fcb62; --sand: #e9d6a4; --shallow: #62c0d6; --deep: #1d76a0;
}

.noon {
  --sky: #56b4f0; --haze: #d9f3ff; --sun: #fffbe0; --clouds: 0.95; --pane: #bfe6f5;
  --far-hills: #8fc9cf; --near-hills: #7cbd8b; --pines: #2c7553; --bushes: #469a4e;
  --grass: #7fc452; --sand: #f0dca6; --shallow: #46b3dc; --deep: #1565a5;
}

.autumn {
  --sky: #f6b98a; --haze: #ffefc9; --sun: #fff7dc; --clouds: 0.6; --pane: #ffe9a8;
  --far-hills: #e3b79b; --near-hills: #d99a62; --pines: #6d6a3c; --bushes: #c26a35;
  --grass: #bdb457; --sand: #f0d9a8; --shallow: #6bb0b8; --deep: #24657f;
}

.dusk {
  --sky: #4d4a94; --haze: #f7a98c; --sun: #fff2d4; --clouds: 0.22; --pane: #ffd35c;
  --far-hills: #9a76a6; --near-hills: #6c6294; --pines: #2c3a5e; --bushes: #35586a;
  --grass: #4f8168; --sand: #b5a08f; --shallow: #7079b8; --deep: #272f6b; 
  --title: #fff; --fireflies: inline;
}

.game { position: relative; display: grid; grid-template: minmax(11rem, 1fr) auto / minmax(0, 1fr); height: 100dvh; }

.stage {
  /* The picture's scale. Its top 44 units are sky, and the rest has to stay below the toolbar. */
  --toolbar: 3.75rem;
  --scale: min(100cqw / 720, 100cqh / 420, (100cqh - var(--toolbar)) / 376);
  position: relative;
  container-type: size;
  overflow: hidden;
  background: linear-gradient(var(--sky), var(--haze) 72%);
  cursor: pointer;
  touch-action: manipulation;
  user-select: none;
  -webkit-user-select: none;
  -webkit-tap-highlight-color: transparent;
}

/* The card for a pause or a result, which floats over the creek. */
.notice {
  position: absolute;
  top: clamp(3.6rem, 11dvh, 9rem);
  left: 50%;
  z-index: 3;
  display: grid;
  gap: clamp(0.4rem, 2dvh, 1rem);
  width: min(28rem, 100% - 1.5rem);
  padding: clamp(0.7rem, 2.6dvh, 1.4rem) 1rem;
  text-align: center;
  background: var(--card);
  border-radius: 20px;
  box-shadow: 0 12px 40px #23274155;
  translate: -50%;
}

.notice h2 { margin: 0; font-size: 1.6rem; font-weight: 900; }
.notice .row { justify-content: center; }

.replay-sign {
  position: absolute;
  inset: 0;
  display: grid;
  place-content: end center;
  padding: 0.4rem;
  box-shadow: inset 0 0 5rem #232741aa;
}

.replay-sign span {
  display: flex;
  gap: 0.5rem;
  align-items: center;
  padding: 0.3rem 0.9rem;
  font-weight: 800;
  color: #fff;
  background: var(--ink);
  border-radius: 2rem;
}

.deck {
  display: grid;
  grid-template-columns: minmax(0, 1fr) min(28rem, 45%);
  gap: 0.9rem 2rem;
  align-items: center;
  width: min(100%, 76rem);
  margin-inline: auto;
  padding: 0.9rem 1.25rem;
}

.deck > .map { grid-column: 1 / -1; }

/* The warning of a failed save goes beneath the meter, and the two are as high as the words. */
@media (width > 44rem) and (height > 30rem) {
  .deck:has(> .unsaved) > .coach { grid-row: span 2; }
  .deck:has(> .unsaved) > .meter { align-self: end; }
  .deck > .unsaved { align-self: start; margin-top: -0.4rem; }
}

@media (max-width: 44rem) and (orientation: portrait) {
  .deck { grid-template-columns: minmax(0, 1fr); gap: 0.6rem; padding: 0.6rem; }
  .deck > .unsaved { margin-block: -0.3rem; }
}

/* In a tall window the toolbar has two rows, and there's sky to spare beneath them. */
@media (max-width: 52rem) and (orientation: portrait) {
  .stage { --toolbar: 6.9rem; }
  .notice { top: 7.2rem; }
  .replay-sign { place-content: start center; padding-top: 7.2rem; }
}

@media (max-width: 52rem) and (orientation: landscape), (max-height: 30rem) {
  .stage { --toolbar: 2.5rem; }
}

dialog > header { display: flex; align-items: center; justify-content: space-between; }
dialog > header h2 { margin: 0; font-size: 1.4rem; font-weight: 900; }

/* A phone on its side has no height to spare, so the words go beside the creek and not beneath it. */
@media (orientation: landscape) and ((max-width: 44rem) or (max-height: 30rem)) {
  .game {
    grid-template:
      ".     stage" 2.75rem
      "words stage" minmax(6rem, 1fr)
      "words map" auto
      "words meter" auto
      / clamp(13.75rem, 36vw, 24rem) minmax(0, 1fr);
    row-gap: 0.25rem;
    padding-bottom: 0.25rem;
    background: linear-gradient(var(--sky) 2.75rem, transparent 0);
  }

  /* The warning of a failed save goes above the words. */
  .game:has(.deck > .unsaved) {
    grid-template-areas: ". stage" "unsaved stage" "words stage" "words map" "words meter";
    grid-template-rows: 2.75rem auto minmax(3.75rem, 1fr) auto auto;
  }

  .stage { grid-area: stage; background: linear-gradient(var(--sky) 2.75rem, var(--haze) 72%); }
  .deck { display: contents; }
  .deck > .map { grid-area: map; margin-inline-end: 0.25rem; }
  .deck > .coach { grid-area: words; padding-inline: 0.5rem; }
  .deck > .meter { grid-area: meter; width: calc(100% - 0.25rem); }
  .deck > .unsaved { grid-area: unsaved; margin-inline: 0.25rem; }
  .notice { grid-area: stage; top: 3.25rem; }
}

/* In a low picture, the sign has to keep clear of the child and of the gaps' numbers. */
@container (max-height: 22rem) {
  .replay-sign { place-content: end start; padding: 0.1rem; font-size: 0.7rem; }
  .replay-sign span { padding: 0 0.6rem; }
}
