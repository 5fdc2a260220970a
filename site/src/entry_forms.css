.times { align-items: end }
.times button { min-height: 2.5rem }
