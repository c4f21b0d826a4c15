.stage { position: relative; overflow: clip; outline: none }
.lawn { position: relative; isolation: isolate; background: var(--grass); --horizon: 250px }

.controls {
  display: flex;
  flex-wrap: wrap;
  align-items: center;
  gap: 10px 24px;
  min-height: 100px;
  padding: 12px 18px;
}

@media (max-width: 700px) {
  .lawn { --horizon: 165px }
  .controls { padding: 10px 12px }
}

/* The paddock can be taller than the window, and the next step should still be in sight. */
@media (min-height: 560px) {
  .controls.choosing { position: sticky; bottom: 0; background: var(--sheet) }
}
