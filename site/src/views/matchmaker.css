.hint { flex: 1 1 420px }
strong { display: block; font-size: 17px }
.primary { min-height: 46px; margin-left: auto; padding-inline: 20px; font-size: 16px }

@media (max-width: 700px) {
  strong { font-size: 15px }
  .primary { width: 100% }
}
