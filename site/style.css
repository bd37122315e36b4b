@import "stet/look";

@palette { color: #2451a6; gray: warm }

:root {
  --radius: 10px;
  --font-heading: "Iowan Old Style", Charter, "Bitstream Charter", Georgia, serif;

  /* These mean the same in every figure and chart. */
  --new-address: light-dark(#2451a6, #86adf5);
  --old-address: light-dark(#ddd6c9, #47433c);
  --paper: light-dark(#faf7f1, #171614);
  --airmail-red: #cf4436;
}

body { background: var(--paper) }

/* The top of the page is the edge of an airmail envelope. */
body::before {
  content: "";
  display: block;
  height: 7px;
  background: repeating-linear-gradient(
    -45deg,
    var(--airmail-red) 0 16px, transparent 16px 28px,
    #2451a6 28px 44px, transparent 44px 56px
  );
}

h1 { overflow-wrap: anywhere }
h2 { font-size: 1.15rem }

.panel {
  --row-background: var(--card);
  display: flex;
  flex-direction: column;
  gap: 0.6rem;
  min-width: 0;
  padding: 1.1rem clamp(1rem, 2.5vw, 1.5rem);
  border: 1px solid var(--border);
  border-radius: var(--radius);
  background: var(--card);
}

.verdict[data-verdict=start], .verdict[data-verdict=moved] { background: var(--selected); color: var(--primary-text) }
.verdict[data-verdict=rise] { background: var(--success-soft); color: var(--success) }
.verdict[data-verdict=hold] { background: var(--warning-soft); color: var(--warning) }
.verdict[data-verdict=fall] { background: var(--destructive-soft); color: var(--destructive) }
.verdict { font-size: 0.875rem; font-weight: 600; padding: 0.2em 0.65em }

.allowances tbody tr:last-child, .allowances tbody tr:last-child > * { border-bottom: 0 }
.allowances .why { color: var(--muted-foreground) }
.allowances .on-new { color: var(--new-address); font-size: 1.0625rem }

@media (min-width: 48rem) {
  .allowances td { padding-block: 0.6rem }
}

.hint { margin: 0; color: var(--muted-foreground); font-size: 0.875rem }

.form-dialog.is-wide { width: 54rem; max-width: calc(100vw - 1rem) }
.form-dialog form { max-width: none }
.form-dialog footer { justify-content: end }
:root:has(:modal) { overflow: hidden }

.panel-head { display: flex; flex-wrap: wrap; align-items: center; justify-content: space-between; gap: 0.5rem }
.field-pairs { display: grid; grid-template-columns: repeat(2, minmax(0, 1fr)); align-items: end; gap: 0.75rem }
.field-pairs input { width: 100%; min-width: 0 }

.settings { --gap: 1rem; --column-width: 22rem; align-items: start; overflow-wrap: anywhere }
