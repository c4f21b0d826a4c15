@import "stet/look";

@palette { color: #2f6b4f; gray: warm }

:root {
  --font-heading: "Iowan Old Style", "Palatino Linotype", Palatino, Georgia, serif;
  --font-size: 15px;
  --radius: 10px;
  --ink: #33283f;
  --paper: #fbf5e6;
  --sheet: #fffdf7;
  --rule: #e4d9bf;
  --grass: #c5e0a0;
  --gold: #f5c242;
}

body, main { background: var(--paper); color: var(--ink) }
html { background: var(--paper) }

/* Each gene has one color, wherever it's named or drawn. */
.gene-hop { --gene: #a85400 }
.gene-shuffle { --gene: #0b7479 }
.gene-swivel { --gene: #6d45c4 }
.gene-bow { --gene: #c2344d }

.panel {
  min-width: 0;
  border: 1px solid var(--rule);
  border-radius: 18px;
  background: var(--sheet);
  box-shadow: 0 2px 0 var(--rule);
}

.padded { display: flex; flex-direction: column; gap: 12px; padding: 14px clamp(12px, 2vw, 18px) 18px }
.padded > header { display: flex; flex-wrap: wrap; align-items: center; gap: 4px 20px }
.padded > *, .padded h2, .padded h3 { margin: 0 }
.padded h2, dialog h2 { font-family: var(--font-heading); font-size: 23px }
.padded [role="tabpanel"] { margin: 0; padding: 0 }

.remark { padding: 10px 14px; border-radius: 14px; background: var(--paper) }
