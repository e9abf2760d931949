.options { width: 38rem }
.plans { margin-inline: -1rem }
.question { display: flex; align-items: center; gap: .75rem }
.question h2 { margin: 0; overflow-wrap: anywhere }
