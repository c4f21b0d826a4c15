footer {
  display: flex;
  align-items: center;
  justify-content: space-between;
  gap: 16px;
  padding-top: 14px;
  border-top: 1px solid var(--rule);
}

button { flex: none; min-height: 42px; padding-inline: 20px }
