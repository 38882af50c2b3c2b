.shelf {
  --gilt: #e9cf8f;
  display: flex;
  flex-wrap: wrap;
  row-gap: 0.5rem;
  isolation: isolate;
}
.mine, .theirs .bought { --cloth: var(--my-cloth) }
.theirs, .mine .bought { --cloth: var(--their-cloth) }
.small { --width: 1.2rem; --height: 2.4rem; font-size: 0.65rem }
.medium { --width: 1.7rem; --height: 4.25rem; font-size: 0.8rem }
.large { --width: 1.85rem; --height: 6rem; font-size: 0.9rem }
.large:has(.headwords) { --width: 2.6rem; --height: 10.5rem }

/* Each slot carries its own piece of the plank, so a long set can wrap onto another shelf. */
.slot {
  position: relative;
  display: block;
  flex: none;
  padding: 0.45rem 1px 0;
  border-bottom: 0.3rem solid var(--plank);
}
.small .slot { padding-top: 0.2rem; border-bottom-width: 0.2rem }

.spine {
  position: relative;
  box-sizing: border-box;
  display: flex;
  flex-direction: column;
  align-items: center;
  justify-content: end;
  gap: 0.3rem;
  width: var(--width);
  height: var(--height);
  padding-block: 1.25em 0.9em;
  border: 1px dashed color-mix(in srgb, var(--input) 70%, transparent);
  border-bottom: 0;
  border-radius: 3px 3px 0 0;
  color: var(--muted-foreground);
  font: 400 1em / 1 var(--font-heading);
}
.owned .spine, .bought .spine, input:checked + .spine {
  border-color: transparent;
  color: #fbeec9;
  background:
    linear-gradient(var(--gilt) 0 0) 0 0.5em / 100% 1px no-repeat,
    linear-gradient(var(--gilt) 0 0) 0 0.75em / 100% 1px no-repeat,
    linear-gradient(var(--gilt) 0 0) 0 calc(100% - 0.45em) / 100% 1px no-repeat,
    linear-gradient(90deg, #0004, #fff2 35%, #0000 60%, #0005),
    var(--cloth);
  print-color-adjust: exact;
}
.numeral { font-weight: 700 }
.headwords {
  flex: 1;
  min-height: 0;
  overflow: hidden;
  writing-mode: vertical-rl;
  max-width: 100%;
  text-align: center;
  font-size: 0.8rem;
  line-height: 1.1;
}

.picker input { position: absolute; z-index: 1; inset: 0; width: 100%; height: 100%; margin: 0; opacity: 0; cursor: pointer }
.picker .spine { transition: translate 0.12s }
.picker input:hover + .spine { translate: 0 -0.25rem }
.picker input:focus-visible + .spine { outline: 2px solid var(--ring); outline-offset: 1px }

.pair { display: grid; grid-template-columns: fit-content(7rem) minmax(0, 1fr); gap: 0.25rem 1rem; align-items: center }
.pair dt { color: var(--muted-foreground); overflow-wrap: anywhere }
.pair dd { margin: 0 }

@media (width < 40rem) {
  .medium { --width: 1.35rem; --height: 3.25rem; font-size: 0.72rem }
  .pair { grid-template-columns: minmax(0, 1fr) }
}
