/* The size is the same as in rules/layout.stet. */
.step-card { position: absolute; width: 184px; height: 80px }

.face {
  all: unset;
  box-sizing: border-box;
  display: grid;
  grid-template-columns: 100%;
  align-content: space-between;
  width: 100%;
  height: 100%;
  padding: 5px 12px 6px 11px;
  border: 1px solid color-mix(in srgb, var(--kind) 45%, var(--sheet));
  border-top: 4px solid var(--kind);
  border-radius: 3px 3px 7px 7px;
  background: var(--sheet);
  box-shadow: 0 2px 6px -2px rgb(40 30 10 / 0.3);
  line-height: 1.2;
  cursor: pointer;
}

.face[aria-pressed="true"] { box-shadow: 0 0 0 3px color-mix(in srgb, var(--kind) 55%, transparent) }
:is(.face, .wire-label):focus-visible { outline: 3px solid var(--ring); outline-offset: 3px }

.face small { display: flex; gap: 4px; align-items: center; color: var(--kind); font-size: 12px; font-weight: 600 }
.face small span { margin-left: auto; color: var(--muted-foreground); font-weight: 400; white-space: nowrap }
.face small .long { font-size: 10.5px; line-height: 1; text-align: end; white-space: normal }

.face strong {
  overflow: hidden;
  font: 700 17px/1.25 var(--font-heading);
  text-overflow: ellipsis;
  white-space: nowrap;
}

.face strong.long {
  display: -webkit-box;
  -webkit-box-orient: vertical;
  -webkit-line-clamp: 2;
  font-size: 15px;
  line-height: 15.5px;
  white-space: normal;
  overflow-wrap: anywhere;
}

.when .long { font-size: 12px }
.when { display: flex; gap: 4px; align-items: center; overflow: hidden; font-size: 14px; white-space: nowrap }
.pinned .when { font-weight: 700 }
.pinned .face { background: color-mix(in srgb, var(--kind) 11%, var(--sheet)) }

/* Its height, on one line, is in rules/layout.stet too. */
.strip {
  --tone: var(--risk);
  position: absolute;
  inset: 100% 4px auto;
  margin: 0;
  padding: 2px 2px 3px 7px;
  border: 1px solid color-mix(in srgb, var(--tone) 45%, var(--sheet));
  border-top: 0;
  border-radius: 0 0 7px 7px;
  background: color-mix(in srgb, var(--tone) 10%, var(--sheet));
  color: var(--tone);
  font-size: 12.5px;
  font-weight: 600;
  line-height: 14px;
  overflow-wrap: anywhere;
}

.strip.safe { --tone: var(--fits) }
.strip.waiting { --tone: var(--kind) }
.strip.long { font-size: 10px }

.outlet {
  all: unset;
  position: absolute;
  top: 50%;
  right: -16px;
  display: grid;
  place-items: center;
  width: 28px;
  height: 36px;
  translate: 0 -50%;
  cursor: crosshair;
}

.outlet::before {
  content: "";
  width: 13px;
  height: 13px;
  border: 2px solid var(--kind);
  border-radius: 50%;
  background: var(--sheet);
  transition: scale 0.1s;
}

.outlet:is(:hover, :focus-visible)::before { background: var(--kind); scale: 1.4 }
.aimed-at .face { outline: 3px dashed var(--primary-text); outline-offset: 3px }

.wire-label {
  all: unset;
  position: absolute;
  display: grid;
  translate: -50% -50%;
  padding: 2px 7px;
  border: 1px solid color-mix(in srgb, var(--wire) 40%, var(--paper));
  border-radius: 9px;
  background: var(--sheet);
  font-size: 13px;
  line-height: 16px;
  text-align: center;
  white-space: nowrap;
  cursor: pointer;
}

.wire-label:hover { border-color: currentColor }

.age { color: var(--expiry); font-weight: 600 }

.blamed .face, .wire-label.blamed {
  --kind: var(--conflict);
  border-color: var(--conflict);
  background: color-mix(in srgb, var(--conflict) 9%, var(--sheet));
  color: var(--conflict);
}

.blamed .face { box-shadow: 0 0 0 1.5px var(--conflict), 0 0 18px -2px color-mix(in srgb, var(--conflict) 50%, transparent) }
.blamed .face[aria-pressed="true"] { box-shadow: 0 0 0 4px var(--conflict) }
.blamed :is(strong, .when) { color: var(--foreground) }
.blamed .age { color: var(--muted-foreground); font-weight: 400 }
.blamed .age.stale { color: inherit; font-weight: 700 }
