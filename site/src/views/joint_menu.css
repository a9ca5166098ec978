.example { margin: 0; color: var(--muted-foreground); }
.example button { font-weight: 600; text-decoration: underline; }

@media print {
  .example button { display: none; }
}
