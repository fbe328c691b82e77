@import "stet/look";
@palette { color: #e2b266; gray: warm }

:root {
  --font-size: 14px;
  --font-heading: "Iowan Old Style", "Palatino Linotype", Palatino, Georgia, serif;
  --paper: #f3ead8;
}

html, body { height: 100%; overflow: hidden; background: #04161d; }
main > canvas { position: fixed; inset: 0; width: 100%; height: 100%; touch-action: none; cursor: crosshair; }
.no-gpu { position: fixed; inset: 45% 0 auto; text-align: center; color: var(--paper); }

/* The words lie over the picture, and presses go through them. The camera keeps the screen and the
   sheets between these two boxes, so their heights mustn't change with what they say. */
header, footer {
  position: fixed;
  inset-inline: 0;
  color: var(--paper);
  text-shadow: 0 1px 6px #000c;
  pointer-events: none;
  user-select: none;
}

header { top: 0; display: flex; justify-content: space-between; align-items: center; gap: 6px 20px; padding: 12px 20px 0; }
header::before { content: ""; position: absolute; inset: 0 0 -12px; z-index: -1; background: linear-gradient(#000a, #0006 60%, #0000); }
hgroup { flex: none; }
h1 { margin: 0; font-size: 22px; font-weight: 400; line-height: 1.2; }
header p { margin: 0; color: #f3ead8cc; }

/* The height is fixed, since some of these buttons come and go. */
.keepsakes { flex: none; display: flex; gap: 4px; height: 32px; margin-left: auto; text-shadow: none; }
.keepsakes button { height: 100%; min-height: 0; padding: 0 9px; border: 1px solid #ffffff2c; background: #0d1214e0; font-size: 14px; pointer-events: auto; }
.keepsakes button:hover { background: #2c2b27; }
.keepsakes .keep { width: 66px; padding: 0; }
.keep[aria-disabled="true"] { color: #e2b266; opacity: 1; cursor: default; }

.floating { --tone: #79c6d6; }
.settled { --tone: var(--paper); }
.spilled { --tone: #e0795a; }
.account { flex: 0 1 310px; font-size: 12px; white-space: nowrap; font-variant-numeric: tabular-nums; }
.account .bar { display: flex; height: 6px; border-radius: 3px; overflow: hidden; background: #fff2; }
.account span { background: var(--tone); }
.account ul { display: flex; justify-content: space-between; gap: 5px; margin: 5px 0 0; padding: 0; list-style: none; }
.account li { margin: 0; color: var(--tone); }

footer { bottom: 0; display: grid; place-items: end center; gap: 4px; padding: 0 8px 8px; }
footer[hidden] { display: none; }
.hint { margin: 0; padding: 0 10px; border-radius: 10px; background: #0d121490; font-size: 13px; text-align: center; }
.hint[role="alert"] { background: #e2b266; color: #1c1208; text-shadow: none; }

.bench {
  display: flex;
  flex-wrap: wrap;
  justify-content: center;
  gap: 6px 16px;
  padding: 6px 8px;
  border: 1px solid #ffffff1c;
  border-radius: 14px;
  background: #0d1214e0;
  text-shadow: none;
  pointer-events: auto;
}

.bench > div { display: flex; gap: 4px; }
.bench select { width: auto; min-width: 7em; }
.bench input { width: 3.8em; min-width: 0; padding-inline: 0; text-align: center; }
.bench .ghost { padding-inline: 9px; }
.bench [aria-pressed="true"] { background: #f3ead82e; box-shadow: inset 0 0 0 1px #f3ead870; }
.lift { min-width: 9.8em; }

.swatch { width: 17px; height: 17px; border-radius: 50%; background: var(--dye); }
.tool-cotton { --dye: var(--paper); }
.tool-indigo { --dye: #3f6fc0; }
.tool-madder { --dye: #cf4348; }
.tool-weld { --dye: #ecb63a; }

/* Behind the folio's sheets are the window's bars, gaps in the leaves, and a low sun at dusk. */
dialog.folio {
  --margin: max(14px, 3vw, 50vw - 620px);
  --bar: #120b08b0, #0000 9px calc(100% - 9px), #120b08b0;
  --gap: #f0b46020 calc(100% - 5px), #0000;
  inset: 0;
  width: 100%;
  max-width: none;
  height: 100%;
  max-height: none;
  margin: 0;
  padding: 0 var(--margin) 16px;
  border: 0;
  border-radius: 0;
  overflow-y: auto;
  scroll-padding-block: 76px 20px;
  background:
    linear-gradient(90deg, var(--bar)) calc(50% + 119px) 0 / 238px 100%,
    linear-gradient(var(--bar)) 0 calc(54% + 120px) / 100% 222px,
    radial-gradient(circle 27px at 30% 60%, var(--gap)) 0 0 / 263px 241px,
    radial-gradient(circle 17px at 70% 30%, var(--gap)) 0 0 / 181px 197px,
    radial-gradient(circle 21px at 20% 20%, var(--gap)) 0 0 / 331px 149px,
    radial-gradient(ellipse 62% 66% at 50% 54%, #e0964a80, #a85c2e38 55%, #0000),
    linear-gradient(#171b30, #2a1f28 50%, #331b14);
  color: var(--paper);
  user-select: none;
}

.cover { position: sticky; top: 0; z-index: 1; display: flex; align-items: center; gap: 12px; margin: 0 calc(-1 * var(--margin)) 16px; padding: 8px var(--margin); border-bottom: 1px solid #e2b26630; background: #0d1214f0; white-space: nowrap; }
.cover h2 { margin: 0; font: 22px var(--font-heading); }
.cover p { margin: 0; color: #f3ead8b0; font-size: 13px; }
.cover button { margin-left: auto; border: 1px solid #ffffff2c; }

.folio ol { display: grid; grid-template-columns: repeat(auto-fill, minmax(clamp(136px, 20vw, 260px), 1fr)); gap: clamp(10px, 1.6vw, 24px); margin: 0; padding: 0; list-style: none; }
.folio li { margin: 0; }

.mount {
  display: grid;
  gap: 4px;
  width: 100%;
  padding: 8px 8px 7px;
  border: 1px solid #e2b26648;
  border-radius: 4px;
  background: #000;
  box-shadow: 0 8px 22px #0008;
  color: #e9cf9f;
  font: italic 15px var(--font-heading);
  text-align: center;
}

.mount:hover, .mount:focus-visible { border-color: #e2b266; background: #000; box-shadow: 0 0 26px #e2b26670; }
.glow { aspect-ratio: 10 / 7; }
.glow canvas { display: block; width: 100%; }

.blank { max-width: 24em; margin: 16vh auto 0; padding: 40px 28px; border: 1px solid #e2b26648; border-radius: 4px; background: #000c; font-size: 15px; text-align: center; }
.blank strong { display: block; margin-bottom: 8px; color: #e9cf9f; font: italic 22px var(--font-heading); }

@media (max-width: 1060px), (max-width: 1140px) and (pointer: coarse) {
  .bench .ghost span { display: none; }
}

@media (max-width: 1020px) {
  header { column-gap: 12px; }
  .account { flex-basis: 260px; }
}

@media (max-width: 900px) {
  header { column-gap: 8px; padding-inline: 12px; }
  header p { font-size: 14px; }
  .keepsakes span { display: none; }
  .account { flex-basis: 210px; }
}

/* A finger gets taller buttons, so there's less room round them. */
@media (pointer: coarse) {
  .keepsakes { height: 44px; }
  footer { padding-bottom: 4px; }
  .bench { row-gap: 4px; padding-block: 2px; }
}

@media (max-width: 950px) {
  footer { padding-inline: 4px; }
  .bench { column-gap: 6px; padding-inline: 4px; }
  .bench > div { gap: 2px; }

  /* The two positions are for the two halves of the list's arrow. */
  .bench select { min-width: 6em; padding-inline: 6px 17px; background-position: right 10px center, right 5px center; }
}

/* With a mouse, this keeps the bench to one row. */
@media (min-width: 630px) and (max-width: 800px) and (not (pointer: coarse)) {
  .bench { column-gap: 3px; }
  .bench :is(button, select, input) { font-size: 13px; }
  .bench button { padding-inline: 7px; }
  .bench .ghost { min-width: 24px; padding-inline: 4px; }
  .bench input { width: 3.5em; }
  .lift { min-width: 8.6em; }
}

@media (max-width: 560px), (max-width: 600px) and (min-height: 481px) {
  header { flex-wrap: wrap; }
  hgroup { width: 100%; }
  .account { flex: 1; min-width: 200px; }
  .keepsakes { order: 1; justify-content: end; width: 142px; }
}

/* These buttons have a row of their own here, and so room for their names. */
@media (max-width: 420px) {
  .keepsakes { justify-content: center; width: 100%; }
  .keepsakes span { display: inline; }
}

/* The longer hints take two lines here. */
@media (max-width: 480px) {
  footer { grid-template-rows: minmax(38px, auto) auto; }
}

@media (max-height: 480px) {
  header { padding: 4px 12px 0; }
  h1 { font-size: 16px; }
  header p { font-size: 12px; }
  .keepsakes { max-height: 36px; }
  footer { gap: 2px; padding-bottom: 4px; }
  .bench { row-gap: 2px; padding-block: 2px; }
}
