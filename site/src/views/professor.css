.professor { display: flex; align-items: center; gap: 14px }
p { margin: 0 }

svg {
  flex: none;
  width: 62px;
  border-radius: 50%;
  background: #d9eff5;
  stroke: var(--ink);
  stroke-width: 1.6;
  stroke-linecap: round;
  stroke-linejoin: round;
}

.gown { fill: var(--ink) }
.plumage { fill: #e6e1ec }
.beak { fill: var(--gold) }
.lens { fill: white }
.tassel { fill: none; stroke: #e0913a; stroke-width: 2 }

@media (max-width: 560px) {
  .professor { gap: 10px; font-size: 14px; line-height: 1.4 }
  svg { width: 44px }
}
