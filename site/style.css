@import "stet/look";

@palette { color: #e0a030; gray: cool; buttons: ink }

:root {
  --radius: 8px;
  --monitor: #0b0d10;
  --mono: ui-monospace, "SF Mono", Menlo, Consolas, "Liberation Mono", monospace;
}

/* Each status and each pile has one color, wherever it's drawn. */
.tone-approved, .tone-absorbed { --tone: light-dark(#1f9d6b, #3fc78f) }
.tone-needs_extension, .tone-extension { --tone: light-dark(#e0463c, #ff7468) }
.tone-in_review, .tone-pending, .tone-changed_review { --tone: light-dark(#d99412, #f2b53f) }
.tone-in_progress, .tone-new_shot, .tone-new_version { --tone: light-dark(#3b82e0, #6aa8ff) }
.tone-dropped { --tone: light-dark(#8d68cf, #b394f0) }
.tone-not_cut_in, .tone-unchanged, .tone-rejected, .tone-known { --tone: light-dark(#8993a1, #8793a3) }

.badge.toned {
  background: color-mix(in srgb, var(--tone) 15%, transparent);
  color: color-mix(in srgb, var(--tone) 62%, var(--foreground));
}

.shot-code {
  font-family: var(--mono);
  font-weight: 600;
  color: var(--foreground);
  text-decoration: none;
}

button.shot-code:hover { text-decoration: underline }

/* A row of counts, which is also the key to the colors below it. */
.tally { display: grid; grid-template-columns: repeat(auto-fit, minmax(6.5rem, 1fr)); gap: .75rem }
.tally div {
  display: flex;
  flex-direction: column-reverse;
  justify-content: start;
  padding: .6rem .9rem;
  border-radius: var(--radius);
  border-top: 3px solid var(--tone);
  background: color-mix(in srgb, var(--tone) 9%, transparent);
}
.tally dt { font-size: .85rem; color: var(--muted-foreground) }
.tally dd { margin: 0; font-size: 1.7rem; font-weight: 650; line-height: 1.2 }

/* Pasted text, beside what it would do. */
.desk { display: grid; grid-template-columns: 20rem minmax(0, 1fr); gap: 2rem; align-items: start }
.desk > .fields { position: sticky; top: 4.5rem; --code-min-height: 20rem; --code-max-height: 55vh }
.desk > .results { gap: 1.25rem }

@media (max-width: 66rem) {
  .desk { grid-template-columns: minmax(0, 1fr) }
  .desk > .fields { position: static; --code-min-height: 9rem; --code-max-height: 14rem }
}

/* A warning about storage stays until its cause has gone. So it can't be dismissed, other toasts
   stack above it, and the page and its dialogs leave room for it. */
.warned { --warning-room: 6rem }
.warned-twice { --warning-room: 9.5rem }

@media (width < 36rem) {
  .warned { --warning-room: 9rem }
  .warned-twice { --warning-room: 15.5rem }
}

.warned :is(main, dialog.sheet) { padding-bottom: calc(var(--warning-room) + 2rem) }
.warned :is(a, button, input, select) { scroll-margin-bottom: calc(var(--warning-room) + 2rem) }
.warned dialog:not(.sheet) {
  bottom: var(--warning-room);
  max-height: calc(100dvh - var(--warning-room) - 2rem);
}

.warned .toasts {
  display: flex;
  flex-direction: column;
  justify-content: end;
  width: min(42rem, 100vw - 2rem);
}
.warned dialog .toasts { --toasts-inset: auto 1rem 1rem auto }

.toast[data-kind=warning] { order: 1; flex-wrap: wrap }
.toast[data-kind=warning] span { flex: 1 1 18rem }
.toast[data-kind=warning] .toast-dismiss { display: none }
