/* Nothing that changes with the day may move the arrows, or a second tap would miss. So the day's
   name and Today only grow away from them, and the field is as wide for any date. */
header { display: grid; grid-template: "title picker" auto "day picker" 1fr / minmax(0, 1fr) auto; gap: 0.25rem 1rem; align-items: start }
hgroup { display: contents }
h1 { grid-area: title; margin: 0 }
p { grid-area: day; margin: 0 }
.day-picker { --gap: 0.375rem; grid-area: picker }
input { width: 9rem }

@media screen and (max-width: 40rem) {
  header { grid-template: "title" "picker" "day" / minmax(0, 1fr); gap: 0.625rem }
  .today { order: 1 }
}

@media print {
  .day-picker { display: none }
}
