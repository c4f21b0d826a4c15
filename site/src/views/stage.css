.stage { overflow: clip }
.lawn { position: relative; isolation: isolate; background: var(--grass); --horizon: 250px }

@media (max-width: 700px) {
  .lawn { --horizon: 165px }
}
