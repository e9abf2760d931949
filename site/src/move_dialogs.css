.options { width: 38rem }
.plans { margin-inline: -1rem }
