@import "stet/look";
@palette { color: #27339c; gray: warm }

:root {
  --paper: #fffaec;
  --pen: #43342c;
  --radius: 8px;
  --font-size: 14px;
  --font-sans: "Iowan Old Style", "Palatino Linotype", Palatino, Georgia, serif;
  --font-heading: var(--font-sans);
}

html, body { height: 100%; overflow: hidden; background: #f6eedb; }
canvas { position: fixed; inset: 0; width: 100%; height: 100%; touch-action: none; }

/* Whatever lies on the map is a sheet of paper. */
.sheet {
  padding: 12px 14px;
  color: var(--pen);
  background: var(--paper);
  border: 1.5px solid var(--pen);
  border-radius: 10px;
  box-shadow: 2px 3px 0 rgb(67 52 44 / 0.25);
}

.no-gpu { position: fixed; inset: 45% auto auto 50%; translate: -50%; }

.toolbar {
  position: fixed;
  inset: auto auto 12px 50%;
  translate: -50%;
  display: flex;
  gap: 6px;
  align-items: center;
  padding: 6px;
  white-space: nowrap;
}

.toasts { --toasts-inset: auto 12px 76px auto; }
