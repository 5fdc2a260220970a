button.primary { flex: 1; min-height: 3rem }

@media print {
  .tick { display: none }
}
