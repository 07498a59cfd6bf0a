.laurel { width: var(--laurel-size, 1.6rem); height: auto; fill: #8b7f6a55; stroke: #8b7f6a88 }
.laurel.won { fill: #dba32a; stroke: #7d5410 }
