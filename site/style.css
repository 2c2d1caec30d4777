/* Each panel has a section: its rules for a large window, then for ever narrower ones, and then for
   short ones. The last section is the only other place that changes a panel, for sideways phones. */
@import "stet/look";

@palette { color: #b4496b; gray: warm }

/* ## The page */

:root { --faded-ink: #68574a; }
.quick { --colony: #0a6fb4; }
.strong { --colony: #c22443; }
.sun { --colony: #9a6500; }

html, body { margin: 0; height: 100%; overflow: hidden; background: #3a332e; }
canvas { position: fixed; inset: 0; width: 100%; height: 100%; cursor: crosshair; }
canvas.grab { cursor: grab; }
main > .alert { position: fixed; inset: 40% 0 auto; width: fit-content; margin: auto; }

/* A pinch on the ground moves the camera, so it couldn't undo one that had magnified the page. The
   browser may only scroll, and only in a dialog. */
*, ::backdrop { touch-action: pan-x pan-y; }
main > :not(dialog) { touch-action: none; }

.panel {
  border-radius: 14px;
  color: #33271f;
  background: rgb(255 250 241 / 92%);
  box-shadow: 0 2px 10px rgb(20 10 0 / 35%);
  pointer-events: auto;
}

/* ## The header, with the title and the plate */

main > header {
  position: fixed;
  inset: 10px 10px auto;
  display: grid;
  grid-template: "title game colonies" / auto auto minmax(0, 1fr);
  gap: 8px;
  font-variant-numeric: tabular-nums;
}

/* Drags, pinches and the wheel go through the scoreboard. Taps are stopped by ui/shields.stet. */
main > header, main > header .panel { pointer-events: none; }

.title { grid-area: title; padding: 7px 14px; }
.title h1 { margin: 0; font: italic 600 19px/1.3 Georgia, "Times New Roman", serif; }
.title p { margin: 0; font-size: 12px; color: var(--faded-ink); }

.game { grid-area: game; display: flex; gap: 8px; align-items: center; justify-content: space-between; padding: 3px 6px 3px 10px; white-space: nowrap; }
.game p { display: grid; margin: 0; font-size: 14px; line-height: 1.25; }
.game small { font-size: 12px; color: var(--colony, var(--faded-ink)); }
.game button { pointer-events: auto; }

@media (max-width: 1279px) {
  main > header { grid-template: "title colonies" "game colonies" / auto 1fr; }
  .colonies { align-self: start; }
}

@media (max-width: 1080px) {
  main > header { grid-template: "title game" "colonies colonies" / 1fr auto; gap: 5px; }
  .title { padding: 2px 10px; text-align: center; }
  .title h1 { font-size: 16px; line-height: 1.2; }
}

@media (max-width: 560px) {
  main > header { grid-template: "title" "game" "colonies" / 100%; gap: 4px; }
}

/* ## The colonies' cards */

.colonies { grid-area: colonies; display: flex; gap: 8px; justify-content: end; margin: 0; padding: 0; list-style: none; }

.colony {
  position: relative;
  display: grid;
  grid-template-columns: 1fr auto;
  gap: 0 8px;
  align-items: baseline;
  width: 236px;
  margin: 0;
  padding: 6px 12px 10px;
  overflow: hidden;
  white-space: nowrap;
}

.colony h2 { margin: 0; font-size: 14px; font-weight: 700; color: var(--colony); }
.colony .score { font-size: 16px; text-align: right; }
.colony small { font-size: 12px; color: var(--faded-ink); }
.colony .ground { text-align: right; }
.colony .share { position: absolute; inset: auto auto 0 0; height: 5px; background: var(--colony); transition: width 0.3s; }

@media (max-width: 1080px) {
  .colonies { gap: 5px; }
  .colony { flex: 1; width: 0; }
}

@media (max-width: 720px) {
  .colony { grid-template-columns: 1fr; padding: 4px 9px 8px; line-height: 1.25; }
  .colony .score { text-align: left; }
  .colony .ground { display: none; }
}

@media (max-width: 420px) {
  .colony { padding-inline: 6px; }

  /* The square is fitted under the cards, so their height mustn't change with their words. */
  .colony .doing { min-height: 2.5em; white-space: normal; }
}

/* ## The footer, with the news, the hint and the caption */

main > footer {
  position: fixed;
  inset: auto 10px 10px;
  display: grid;
  grid-template-columns: 100%;
  gap: 6px;
  justify-items: center;
  pointer-events: none;
}

.headlines { position: fixed; inset: auto auto 10px 10px; display: grid; gap: 4px; justify-items: start; margin: 0; padding: 0; list-style: none; }
.headlines li { margin: 0; padding: 3px 10px; border-left: 5px solid var(--colony); border-radius: 7px; font-size: 13px; pointer-events: none; }

.hint { margin: 0; padding: 4px 12px; font-size: 14px; color: white; background: rgb(40 28 22 / 80%); pointer-events: none; }

.caption { display: grid; gap: 2px; justify-items: center; width: min(26rem, 100%); padding: 8px 12px; border-top: 4px solid var(--colony); text-align: center; }
.caption p { margin: 0; font-weight: 600; }
.caption small { margin-bottom: 3px; font-variant-numeric: tabular-nums; color: var(--faded-ink); }

@media (max-width: 1180px) {
  .headlines { position: static; }
  .headlines li:not(:last-child) { display: none; }
}

/* The ant that's being followed is in the middle, so in a short window less is stacked below her. */
@media (max-height: 700px) {
  footer:has(.caption) .hint { display: none; }

  @media (max-width: 1180px) {
    footer:has(.caption) .headlines { display: none; }
  }
}

@media (max-height: 420px) and (min-width: 721px) {
  .caption { grid-template-columns: 1fr auto; gap: 0 10px; align-items: center; width: min(42rem, 100%); padding-block: 3px; }
  .caption .segmented { grid-area: 1 / 2 / 3; }
}

/* ## The bar of buttons */

/* The buttons keep to one row, so the icons get narrower where there isn't room. */
.toolbar { display: flex; gap: 2px; align-items: center; max-width: 100%; padding: 5px; }
.toolbar > * { flex: none; }
.toolbar .icon { flex: 0 1 auto; min-width: 24px; padding-inline: 0; }
.toolbar .icon[aria-pressed=true] { color: var(--primary-foreground); background: var(--primary); }

@media (max-width: 420px) {
  .toolbar { gap: 0; }
  .toolbar .segmented button { padding-inline: 6px; font-size: 13px; }
}

@media (max-width: 350px) {
  .toolbar { padding-inline: 2px; }
  .toolbar .segmented button { padding-inline: 4px; }
}

/* ## Messages */

/* A message goes just under the scores, since the buttons are along the bottom. */
.toasts { --toasts-inset: 126px 10px auto auto; }

/* A toast can't be withdrawn, so those that may no longer be true are hidden: all but the newest,
   and that one too once ui/refusals.stet has forgotten it, after taking back or in a new game. */
.toast ~ .toast, .toasts.forgotten .toast { display: none; }

@media (max-width: 560px) {
  .toasts { --toasts-inset: 184px 10px auto auto; }
}

/* ## The dialogs: the guide, New game and the result */

.guide, .choices, .result { max-width: min(34rem, 100vw - 20px); }
dialog h2 { outline: none; }

.guide .species { padding-left: 10px; border-left: 4px solid var(--colony); }
.guide .species strong { color: var(--colony); }
.guide .species small { display: block; color: var(--faded-ink); }

.choice { display: grid; grid-template-columns: 7rem 1fr; gap: 10px; align-items: center; margin-top: 10px; }
.choice button { padding-inline: 0; font-weight: 700; color: var(--colony, inherit); border-color: currentColor; }
.choice small { line-height: 1.3; color: var(--faded-ink); }

.result small { display: block; margin-top: 6px; color: var(--faded-ink); }
.result footer { display: grid; grid-template-columns: 1fr 1fr; }
.result button { padding-inline: 4px; }

@media (max-width: 420px) {
  .choices, .result { padding: 16px 12px; }
  .choice { grid-template-columns: 6.5rem 1fr; }
  .result :is(th, td) { padding-inline: 3px; font-size: 13px; white-space: normal; }
}

@media (max-height: 420px) and (min-width: 540px) {
  .result { width: 34rem; padding: 8px 14px; }
  .result > * { margin-block: 4px 0; }
  .result :is(th, td) { height: auto; padding-block: 3px; }
  .result footer { grid-template-columns: repeat(4, 1fr); }
}

/* ## A phone that's held sideways */

/* It has no height to spare, so the header goes down its left side. ui/margins.stet notices that,
   and the square is fitted beside it. */
@media (max-height: 499px) and (min-width: 540px) and (max-width: 1080px) {
  main { --header-width: 236px; --beside-header: calc(var(--header-width) + 18px); }
  main > header { right: auto; width: var(--header-width); grid-template: "title" "game" "colonies" / 100%; gap: 4px; }
  .game { flex-direction: column; gap: 3px; align-items: stretch; padding: 4px 6px 6px; text-align: center; white-space: normal; }
  .colonies { flex-direction: column; gap: 4px; }
  .colony { grid-template-columns: 1fr auto; width: auto; padding-block: 3px 7px; line-height: 1.2; }
  main > footer { left: var(--beside-header); }

  /* Stacked above the buttons, these would cover the lower nests, or the scout that's followed. */
  .headlines, .caption { position: fixed; inset: 10px 10px auto var(--beside-header); }
  .caption { width: auto; padding-block: 3px; font-size: 14px; }
  .toasts { --toasts-inset: auto 10px 70px auto; }

  @media (max-width: 720px) {
    main { --header-width: 188px; }
    .title h1 { font-size: 15px; }
    .title p { line-height: 1.25; }
    .title .left { white-space: nowrap; }
    .colony .score { font-size: 14px; }
    .colony .doing { grid-column: 1 / -1; }
    .hint { font-size: 13px; }
    .toolbar .segmented button { padding-inline: 6px; font-size: 13px; }
  }

  /* A browser's own bars can leave less height than the smallest phone has. */
  @media (max-height: 309px) {
    .colony small { display: none; }
  }
}
