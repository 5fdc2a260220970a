.day-picker { --gap: 0.375rem; flex-wrap: nowrap }
input { width: auto }

@media print {
  .day-picker { display: none }
}
