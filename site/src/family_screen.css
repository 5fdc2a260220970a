header hgroup { flex: 1 }
h2 a { color: inherit; text-decoration: none }
.portrait { width: 3rem; height: 3rem; font-size: 1.125rem }
.button { width: 100%; min-height: 2.75rem }
