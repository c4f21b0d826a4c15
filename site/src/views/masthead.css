header { display: flex; flex-wrap: wrap; align-items: center; gap: 10px 24px }
hgroup { margin-right: auto }
h1 { font-size: clamp(26px, 4vw, 36px); line-height: 1.15 }
h1 em { display: inline-block; color: #c2344d; rotate: -7deg; translate: 0 -3px }

.eggs { display: flex; align-items: center; gap: 3px; margin: 0 }
.caption { display: grid; margin-left: 8px; line-height: 1.25 }

.egg {
  width: 18px;
  height: 24px;
  border: 2px solid var(--ink);
  border-radius: 50% / 62% 62% 38% 38%;
  background: var(--gold);
}

.egg.spent { border-style: dotted; background: none; opacity: 0.4 }
