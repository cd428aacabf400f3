.homes li { gap: 0 }
.other-year strong { color: var(--muted-foreground) }

@media print {
  .homes .other-year { display: none }
}
