form {
  display: flex;
  flex-flow: row wrap;
  align-items: center;
  justify-content: center;
  gap: 10px;
  width: 100%;
  max-width: none;
}

p { flex-basis: 100%; margin: 0; text-align: center }
.skips { position: absolute; top: 44px; right: 14px; display: flex; gap: 6px }
.moves { display: flex; gap: 6px }

label {
  display: flex;
  align-items: center;
  gap: 8px;
  padding: 7px 12px;
  border: 2px solid var(--gene);
  border-radius: var(--radius);
  color: var(--gene);
  font-weight: 700;
  cursor: pointer;
}

label:has(:checked) { background: var(--gene); color: white }
label :global(kbd kbd) { background: white }
input { margin: 0 }
.primary { min-height: 40px }

@media (max-width: 700px) {
  p { min-height: 4.5em }
  .moves { display: grid; grid-template-columns: 1fr 1fr; width: 100% }
  .skips { position: static }
  .primary { width: 100% }
}
